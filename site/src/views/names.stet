// A name for each hat that has no number on the rack. It's made from the serial, so a hat has the
// same one for everyone, and it says nothing about the rods.
import ../rules/code { Serial }

const flavors = [
  "Peppery", "Salty", "Smoky", "Creamy", "Lumpy", "Steamy", "Tepid", "Zesty", "Herby", "Buttery",
  "Garlicky", "Hearty", "Minty", "Nutty", "Silky", "Spicy", "Tangy",
]

const styles = [
  "Bowler", "Fedora", "Trilby", "Boater", "Bonnet", "Beret", "Derby", "Fez", "Homburg", "Panama",
  "Cloche", "Topper", "Tricorn", "Toque", "Pillbox", "Porkpie", "Busby", "Shako", "Beanie",
]

// The three divisors are primes, so each part of the name varies by itself.
pub fn hat_name(serial: Serial) -> Text {
  "{flavors[serial % flavors.size]} {styles[serial % styles.size]} {1000 + serial % 8999}"
}
