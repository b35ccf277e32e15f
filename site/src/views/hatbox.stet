// The games of hats that aren't on the rack.
import icons { Icon }
import widgets/dialog
import ../rules/code { Design, Serial }
import ../rules/parcel { deals_a_hat }
import ../state/address
import ../state/bench
import ../state/save
import ./names { hat_name }
import ./stars { Stars }

// A yes only counts for the game as it was when the question was asked.
action throw_away(serial: Serial, name: Text, detail: Text) {
  skip if running

  asked_about = copy save.progress.games.get(serial)
  is_accepted = await dialog.confirm(
    "Throw away {name}?",
    detail: detail,
    accept: "Throw it away",
    decline: "Keep it",
    is_destructive: true,
  )
  if is_accepted { bench.throw_away(serial, asked_about) }
}

pub view Hatbox(on.choose) {
  live serials = save.progress.hatbox()

  <section class="hatbox" aria-label="Your hatbox" tabindex="-1">
    <h3>"Your hatbox"</h3>
    if @serials.is_empty() {
      <p>"A fresh or a homemade hat is kept here from your first move."</p>
    } else {
      <p>"These stars don't count toward the sixty."</p>
    }
    <ul>
      for serial in @serials row_height 50 { <BoxedGame serial={serial} on.choose={on.choose()}/> }
    </ul>
  </section>
}

// Only the rows in sight are drawn, so only their hats are checked.
view BoxedGame(serial: Serial, on.choose) {
  live is_hat = deals_a_hat(serial)

  <li>
    if @is_hat {
      <GameLink serial={serial} on.choose={on.choose()}/>
      <ThrowAwayButton
        serial={serial}
        name={hat_name(serial)}
        detail="Its marks and stars go with it. Its address will open a new game."
      />
    } else {
      <span class="no-hat">"This isn't a hat."</span>
      <ThrowAwayButton
        serial={serial}
        name="this game"
        detail="It has no hat, so it can't be played."
      />
    }
  </li>
}

view GameLink(serial: Serial, on.choose) {
  design = Design.of(serial)
  hidden = design.draft.hidden_count().with_noun("hidden part", "hidden parts")
  is_open = address.place is :hat(pick) and pick.id() == serial

  <a
    href={address.link_to(serial)}
    aria-current={if is_open { "page" } else { "false" }}
    on.click={on.choose()}
  >
    <strong>{hat_name(serial)}</strong>
    <small>"{design.shelf?.title else "Homemade"}, {hidden}"</small>
    <span class="earnings"><Stars count={save.progress.rating(serial) else 0}/></span>
  </a>
}

view ThrowAwayButton(serial: Serial, name: Str, detail: Str) {
  <button
    class="icon ghost"
    aria-label="Throw away {name}"
    on.click={throw_away(serial, name, detail)}
  >
    <Icon name={icons.trash}/>
  </button>
}
