// The guests who wear the hats.
import ../rules/hat { ear, mouth }
import ../rules/pick { HatId }
import ../rules/point { Point }
import ./sketch { translate }

pub table Guest | title: Str             | complaint: Str                         | thanks: Str {
  colonel       | "Colonel Mulligatawny" | "Speak up! I have soup in my ear."     | "A direct hit. Capital!"
  aunt          | "Aunt Vichyssoise"     | "I can hear the leeks, dear."          | "Oh! It has a flavor."
  professor     | "Professor Borscht"    | "Fascinating. Wrong, but fascinating." | "Delicious, and repeatable."
  dame          | "Dame Laksa"           | "I sing tonight, and I need that ear." | "Bravo! Encore! Seconds!"
  captain       | "Captain Callaloo"     | "We're taking on soup to starboard!"   | "Safe in harbor at last."
}

pub type Mood = wary | splashed | eager | content

pub fn wearer_of(hat: HatId) -> Guest { Guest.all[(hat - 1) % Guest.all.size] }

const near_eye = Point { x: 4.9, y: 10.9 }
const far_eye = Point { x: 7.7, y: 10.9 }

pub view Portrait(guest: Guest, mood: Mood, spoon: Point) {
  <g class="guest guest-{guest.name} mood-{mood.name}">
    <path class="coat" d="M-1.4 20.2C-1.2 17 1.4 15.9 5.2 15.7C9 15.9 11.6 17 11.8 20.2Z"/>
    <path class="napkin" d="M2.7 15.4H7.9L8.2 17.4L5.4 19.6L2.5 17.4Z"/>
    <Hair guest={guest}/>
    <ellipse class="skin" cx="5.4" cy="11.6" rx="3.9" ry="4.8"/>
    <circle class="blush" cx="3.9" cy="12.9" r="0.8"/>
    <circle class="blush" cx="8.3" cy="12.7" r="0.6"/>
    <g transform={translate(ear)}>
      <path class="skin" d="M0.6 -0.8C0.1 -1.7 -1.1 -1.3 -1 -0.1C-0.9 1 0.2 1.7 0.75 0.8"/>
      <path class="crease" d="M0.2 -0.6C-0.4 -0.9 -0.6 -0.2 -0.1 0C0.2 0.1 0.2 0.4 0 0.55"/>
    </g>
    <Eye place={near_eye} mood={mood} spoon={spoon}/>
    <Eye place={far_eye} mood={mood} spoon={spoon}/>
    if mood is :wary | :splashed {
      <path class="brows" d="M4.1 9.9L5.5 9.5M7.1 9.5L8.4 9.9"/>
    } else {
      <path class="brows" d="M4.2 9.7Q4.9 9.2 5.6 9.6M7 9.6Q7.7 9.2 8.4 9.7"/>
    }
    <Trimmings guest={guest}/>
    <Mouth mood={mood}/>
    <path class="skin" d="M6.4 11.2C7.1 11.8 7.9 12.3 7.4 12.8C7.1 13.1 6.3 13.1 5.9 12.7"/>
  </g>
}

view Eye(place: Point, mood: Mood, spoon: Point) {
  <g transform={translate(place)}>
    match mood {
      :splashed => <path class="crease" d="M-0.6 0H0.6M-0.5 -0.35L0.5 0.35M-0.5 0.35L0.5 -0.35"/>
      :content => <path class="crease" d="M-0.6 0.2Q0 -0.6 0.6 0.2"/>
      :wary | :eager => {
        gaze = place.direction_to(spoon)
        <ellipse class="white" rx="0.62" ry="0.68"/>
        <circle class="inked" cx={gaze.x * 0.3} cy={gaze.y * 0.34} r="0.22"/>
      }
    }
  </g>
}

view Mouth(mood: Mood) {
  <g transform={translate(mouth)}>
    match mood {
      :wary => <path class="crease" d="M-0.8 0.2Q0 -0.15 0.8 0.15"/>
      :splashed => <path class="white" d="M-1 0.5Q-1 -0.3 0 -0.3Q1 -0.3 1 0.5Q0 0.2 -1 0.5Z"/>
      :eager => <ellipse class="throat" cy="0.15" rx="0.95" ry="0.85"/>
      :content => <path
        class="throat"
        d="M-1.2 -0.25Q0 0.1 1.1 -0.25Q0.8 0.9 0 0.9Q-0.9 0.9 -1.2 -0.25Z"
      />
    }
  </g>
}

view Hair(guest: Guest) {
  match guest {
    :aunt => for curl in 0..3 {
      <circle class="hair" cx={1.2 + 0.1 * F64(curl)} cy={9.0 + 1.1 * F64(curl)} r="1.1"/>
      <circle class="hair" cx={9.4 - 0.1 * F64(curl)} cy={9.0 + 1.3 * F64(curl)} r="1.1"/>
    }
    :dame => <path class="hair" d="M1 8C-0.4 11 0 14.6 1.4 15.6H9.4C10.8 14.4 10.8 11 9.7 8Z"/>
    :professor => <path
      class="hair"
      d="M2 8L-0.5 9L0.8 9.5L-0.6 10.5L1 10.7L0.4 11.5H10.4L9.8 10.7L11.3 10.4L10 9.5L11.2 9L9 8Z"
    />
    :colonel | :captain => <path class="hair" d="M1.2 8Q0.6 10 1.4 11.4H9.3Q10.1 10 9.5 8Z"/>
  }
}

view Trimmings(guest: Guest) {
  match guest {
    :colonel => {
      <path
        class="hair"
        d="M6.5 12.8C5 12.5 4.7 13.9 3.6 13C3.8 14.5 5.8 14.2 6.5 13.5C7.2 14.2 9.2 14.4 9.5 12.9C8.4 13.9 8 12.5 6.5 12.8Z"
      />
      <circle class="lens" cx={far_eye.x} cy={far_eye.y} r="0.95"/>
    }
    :aunt => for pearl in -3..=3 {
      <circle
        class="white"
        cx={5.4 + 0.72 * F64(pearl)}
        cy={17.0 - 0.13 * F64(pearl * pearl)}
        r="0.36"
      />
    }
    :professor => {
      <path class="hair" d="M5 15.5Q6.2 15.2 7.3 15.4L6.4 17.8Z"/>
      <circle class="lens" cx={near_eye.x} cy={near_eye.y} r="1.05"/>
      <circle class="lens" cx={far_eye.x} cy={far_eye.y} r="1.05"/>
      <path class="lens" d="M5.95 10.8H6.65M3.85 10.8L2 11"/>
    }
    :dame => {
      <path class="jewel" d="M1.9 13.5L2.4 14.4L1.9 15.2L1.4 14.4Z"/>
      <circle class="inked" cx="4.7" cy="13.5" r="0.07"/>
    }
    :captain => {
      <path
        class="hair"
        d="M2.3 13.4C2.3 18.6 8.9 18.6 9.05 13.4C8.3 14.6 7.8 15.5 6.3 15.5C4.6 15.5 3.6 14.8 2.3 13.4Z"
      />
      <path
        class="inked"
        d="M6.9 10.2L8.6 10.5C8.5 12.1 6.7 12 6.9 10.2ZM9.25 10.7L6.9 10.2L3.6 8.4L6.9 10.2Z"
      />
    }
  }
}
