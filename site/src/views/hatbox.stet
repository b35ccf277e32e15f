// The games of hats that aren't on the rack.
import icons { Icon }
import widgets/dialog
import ../rules/code { Design, Serial }
import ../state/address
import ../state/bench
import ./names { hat_name }
import ./stars { Stars }

// A yes only counts for the game as it was when the question was asked.
action throw_away(serial: Serial) {
  skip if running

  asked_about = copy bench.progress.games.get(serial)
  is_accepted = await dialog.confirm(
    "Throw away {hat_name(serial)}?",
    detail: "Its marks and stars go with it. Its address will open a new game.",
    accept: "Throw it away",
    decline: "Keep it",
    is_destructive: true,
  )
  if is_accepted { bench.throw_away(serial, asked_about) }
}

pub view Hatbox(on.choose) {
  live serials = bench.progress.hatbox()

  <section class="hatbox" aria-label="Your hatbox" tabindex="-1">
    <h3>"Your hatbox"</h3>
    if @serials.is_empty() {
      <p>"A fresh or a homemade hat is kept here from your first move."</p>
    } else {
      <p>"These stars don't count toward the sixty."</p>
    }
    <ul>
      for serial in @serials row_height 50 { <BoxedHat serial={serial} on.choose={on.choose()}/> }
    </ul>
  </section>
}

view BoxedHat(serial: Serial, on.choose) {
  design = Design.of(serial)
  hidden = design.draft.hidden_count().with_noun("hidden part", "hidden parts")
  is_open = address.place is :hat(pick) and pick.id() == serial

  <li>
    <a
      href={address.link_to(serial)}
      aria-current={if is_open { "page" } else { "false" }}
      on.click={on.choose()}
    >
      <strong>{hat_name(serial)}</strong>
      <small>"{design.shelf?.title else "Homemade"}, {hidden}"</small>
      <span class="earnings"><Stars count={bench.progress.rating(serial) else 0}/></span>
    </a>
    <button
      class="icon ghost"
      aria-label="Throw away {hat_name(serial)}"
      on.click={throw_away(serial)}
    >
      <Icon name={icons.trash}/>
    </button>
  </li>
}
