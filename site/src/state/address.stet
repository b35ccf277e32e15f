// What the page's address asks for.
import browser
import router
import ../rules/code { Serial, code_for }
import ../rules/dealer { HatNumber }
import ../rules/parcel { unwrap }
import ../rules/pick { HatId, Pick }

pub type Place = hat(Pick) | any_hat | workshop | bad_code

pub const workshop: Href = "?workshop"

pub live place: Place = place_in_address()
pub live is_playing = @place is :hat(_) | :any_hat

fn place_in_address() -> Place {
  if router.query("code") is some(code) { return :hat(:parcel(unwrap(code) else return :bad_code)) }

  if router.query("workshop") is not none { return :workshop }
  asked = router.query("hat")?.to_int() else return :any_hat
  :hat(:rack(HatNumber.of(asked) else return :any_hat))
}

pub fn link_to(hat: HatId) -> Href {
  if Serial.of(hat) is some(serial) { "?code={code_for(serial)}" } else { "?hat={hat}" }
}

// The link with the site's own address in front, for sending to someone.
pub fn in_full(hat: HatId) -> Text {
  "{window.location.origin}{window.location.pathname}{link_to(hat)}"
}
