// The games that the browser keeps, which every tab shares.
import browser
import router
import storage
import ../rules/game { Game }
import ../rules/pick { HatId }
import ../rules/progress { Progress, SavedGame }

const save_key = "soup-hat"

// The save, as it was when this tab last read or wrote it.
var text_seen = Storage.get(:local, save_key)

// It's none if any of the save is damaged.
live whole: Progress? = if @text_seen is some(text) { Progress.read(text) } else { Progress {} }
live is_damaged = @whole is none
live games_found = @whole else Progress.salvage(@text_seen else "")

// The games that were found, with any moves that there has been no room to save since.
pub var progress = @games_found

// This is true from finding a damaged save until the next move, or coming back to a whole one.
pub var has_lost_games = @is_damaged

// The slot only writes, and sets a damaged save aside. Its value is no use, since once the save is
// damaged, that stays whatever it last could read.
live slot = storage.slot(save_key, Progress {}, from_text: text => read_for_slot(text))

// The slot reads the save too, and a large one would take twice as long to open.
fn read_for_slot(text: Str) -> Progress? {
  if @text_seen == text { @whole } else { Progress.read(text) }
}

fn read() {
  text = Storage.get(:local, save_key)
  if text == @text_seen { return }
  @text_seen = text
  @progress = @games_found
  if @is_damaged { @has_lost_games = true }
}

fn come_back() {
  read()
  @has_lost_games = @is_damaged
}

// This is the only way to write, and it reads first, since another tab may have saved without being
// heard. `make_change` changes `progress`, and says whether to write it.
fn change(make_change: fn() -> Bool) -> ignorable Bool {
  read()
  if not make_change() { return false }
  @slot.set(@progress)
  (@text_seen, @has_lost_games) = (Storage.get(:local, save_key), false)
  true
}

// Keeps track of the hat that's being played. `on.replace` runs whenever its saved game turns out
// to be another than this tab last saw, or to be gone.
pub helper saved_game(hat: fn() -> HatId, on.replace) {
  pub live seen: SavedGame? = @progress.games.get(hat())

  live other_tabs = storage.watch(save_key, on.outside_change: follow(read))

  task follow_back_and_forward {
    restart on router.url

    if router.arrival == :back_forward { follow(come_back) }
  }

  // The browser may keep a whole page for Back or Forward, and it hears nothing meanwhile.
  task follow_kept_page {
    window.on_pageshow(event => if event.persisted { follow(come_back) })
    await sleep(forever)
  }

  // Returns false, and saves nothing, if the game has been replaced.
  pub fn keep(played: Game) -> ignorable Bool {
    expected = @seen
    is_kept = change(() => {
      // If this is the very game that's been damaged, the player still has it whole. Asking about
      // damage may read the whole save, so that comes second.
      is_lost = @seen is none and @is_damaged
      @progress.keep(hat(), if is_lost { none } else { expected }, played)
    })

    if not is_kept { on.replace() }
    is_kept
  }

  // Forgets any hat's game, unless it's no longer the one that's expected.
  pub fn forget(number: HatId, expected: SavedGame?) {
    follow(() => change(() => {
      @progress.forget(number, expected)
      true
    }))
  }

  fn follow(step: fn()) {
    before = @seen
    step()
    if @seen != before { on.replace() }
  }
}
