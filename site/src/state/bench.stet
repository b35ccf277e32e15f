// The hat that's on the workbench, and what the player has done with it.
import browser
import random
import router
import storage
import extra/undo { History }
import ../rules/code { Serial }
import ../rules/dealer { Shelf }
import ../rules/fresh { unplayed_hat }
import ../rules/hat { closest_approach, mouth }
import ../rules/linkage { Hole, Length, Linkage, Pivot, Rod }
import ../rules/motion { Angle }
import ../rules/part { Part }
import ../rules/pick { Pick }
import ../rules/point { Point }
import ../rules/progress { Progress, SavedGame }
import ../rules/shift { Drag, shifted }
import ../rules/survey { Reading }
import ../rules/tries { Try, best_of }
import ./address
import ./crank

// Where a trial went wrong, and by how many hundredths of a hole.
pub data Miss { angle: Angle, gap: Int }

const save_key = "soup-hat"

// The slot writes the save, and sets a damaged one aside. It's only read as the page opens, since
// once the save is damaged, its value stays whatever it last could read.
live saved = storage.slot(save_key, Progress {}, from_text: text => Progress.read(text))
live save_watch = storage.watch(save_key, on.outside_change: follow_save())

// The save, as it was when this tab last read or wrote it.
var text_seen = Storage.get(:local, save_key)

// Every whole game in that text, with any moves that there has been no room to save since.
pub var progress = @saved.found else Progress.salvage(@text_seen else "")

pub var pick: Pick = if address.place is :hat(asked) {
  asked
} else {
  :rack(@progress.next_unserved(0) else 1)
}

pub var current = @progress.resume(@pick)
pub var drag: Drag? = none
pub var miss: Miss? = none

// This is true from a match that's made of other parts than the hat's, until the next change.
pub var has_swapped_parts = false

pub var history = History<Linkage>.new()

// Every try is kept, since a peek may rule out the best one.
var tries = List<Try>()

pub live best_try: Try? = best_of(@tries, @current)

// This is true from finding a damaged save until the next move, or coming back to a whole one.
pub var has_lost_games = @saved.is_unreadable

// This hat's save, as it was when this tab last read or wrote it.
var last_seen: SavedGame? = @progress.games.get(@pick.id())

// The linkage that's shown on the pegboard, which follows a drag.
pub live board = if @drag is some(drag) {
  @current.board_with_pivot(drag.pivot, drag.hole)
} else {
  @current.board
}

pub live board_path = motion.path(@board)
pub live hat_path = motion.path(@current.hat.linkage)
pub live is_matching = @current.stage == :matching

// The marks are put away once they've done their job.
pub live readings: List<Reading> = if @is_matching {
  survey.read_marks(@current.marks, @board, @current.hat.linkage)
} else {
  []
}

pub live guessed_path = survey.guessed_path(@readings)

// A trial is always of the board that's shown, and never of one that jams.
tested claim if crank.is_on_trial { @board == @current.board and @board.turns_fully() }

// The address always names the hat, so that it can be shared, and Back and reloading work.
task follow_address {
  restart on router.url

  if router.arrival == :back_forward { come_back() }
  match address.place {
    :hat(asked) => if asked != @pick {
      load(asked)
      crank.show_off()
    }
    :any_hat => router.replace(address.link_to(@pick.id()))
    :workshop | :bad_code => interrupt()
  }
}

// The browser may keep a whole page for Back or Forward, and it hears nothing meanwhile.
task follow_returns {
  window.on_pageshow(event => if event.persisted { come_back() })
  await sleep(forever)
}

pub fn take_fresh_hat(shelf: Shelf) {
  var rng = random.new(Random.bytes(8).load_le64(0))
  router.push(address.link_to(unplayed_hat(shelf, @progress.games.keys(), edit rng).serial))
}

pub fn start_over() {
  read_save()
  @progress.forget(@pick.id(), @last_seen)
  write_save()
  load(@pick)
}

// This does nothing unless the hat's save is still the one that was seen.
pub fn throw_away(serial: Serial, seen: SavedGame?) {
  read_save()
  @progress.forget(serial, seen)
  write_save()
  follow_save()
}

pub fn mark() {
  crank.stop()
  @current.mark(crank.angle)
  save()
}

pub fn unmark(angle: Angle) {
  @current.unmark(angle)
  save()
}

pub fn peek(part: Part) {
  interrupt()
  @current.peek(part)
  save()

  // The earlier boards may have had this part wrong, and it can't be changed now.
  @history.clear()
}

pub fn show_repair() {
  @current.show_repair()
  save()
}

// Runs one whole turn, and then judges it.
pub action run_trial() {
  restart if running

  // This drops any drag, which may put a jammed linkage back on the pegboard.
  interrupt()
  if not @board.turns_fully() { return }
  if not await crank.turn_once() { return }
  match @current.stage {
    :matching => judge_match()
    :repairing => judge_dinner()
    :served => {}
  }

  if @miss is some(miss) {
    crank.stop_at(miss.angle)
  } else {
    save()
    @history.clear()
    crank.show_off()
  }
}

fn judge_match() {
  built = @current.board
  match @current.try_match() {
    :matched => @has_swapped_parts = built != @current.hat.linkage
    :strayed(angle) => {
      tried = Try(built, @current.hat.linkage, angle)
      @miss = Miss { angle, gap: tried.gap }
      @tries.push(tried)
    }
    :jammed => {}
  }
}

fn judge_dinner() {
  @current.try_serving()
  tried = @current.board
  if @current.stage == :served or not tried.turns_fully() { return }
  closest = closest_approach(tried, mouth)
  @miss = Miss { angle: closest.angle, gap: closest.shortfall() }
}

pub fn resize(rod: Rod, change: Int) {
  length = Length.of(@current.board.length(rod) + change) else return
  rebuild(@current.board.with_length(rod, length))
}

pub fn flip() { rebuild(@current.board.flipped()) }

pub fn move_pivot(pivot: Pivot, hole: Hole) { rebuild(@current.board_with_pivot(pivot, hole)) }

pub fn go_back_to_best_try() {
  if @best_try is some(best) { rebuild(best.board) }
}

pub fn pick_up(pivot: Pivot, pressed_at: Point, pointer: Int) {
  if @drag is not none { return }
  interrupt()
  @drag = Drag { pivot, hole: @current.board.hole(pivot), pointer, pressed_at }
}

pub fn drag_to(spot: Point, pointer: Int) {
  if @drag is some(drag) and drag.pointer == pointer {
    hole = shifted(@current.board.hole(drag.pivot), spot.minus(drag.pressed_at))
    @drag = Drag { ..drag, hole }
  }
}

pub fn drop(pointer: Int) {
  if @drag is some(drag) and drag.pointer == pointer { move_pivot(drag.pivot, drag.hole) }
}

pub fn cancel_drag() { @drag = none }

pub fn undo() {
  var earlier = copy @current.board
  if @history.undo(edit earlier) { _ = put_on_board(earlier) }
}

pub fn redo() {
  var later = copy @current.board
  if @history.redo(edit later) { _ = put_on_board(later) }
}

fn rebuild(changed: Linkage) {
  cancel_drag()
  before = @current.board
  if changed != before and put_on_board(changed) { @history.record(before) }
}

fn put_on_board(changed: Linkage) -> Bool {
  interrupt()
  @current.rebuild(changed) and save()
}

// A trial only speaks for the linkage that it started with.
fn interrupt() {
  crank.cancel_trial()
  (@drag, @miss, @has_swapped_parts) = (none, none, false)
}

// Returns false if another tab has changed this hat without being heard. That tab's game then takes
// the place of this one.
fn save() -> ignorable Bool {
  read_save()

  // If this hat's game is the one that's been damaged, the bench still has it whole.
  if not @progress.games.has(@pick.id()) and is_save_damaged() { @last_seen = none }
  if not @progress.keep(@pick.id(), @last_seen, @current) {
    follow_save()
    return false
  }

  @last_seen = SavedGame.of(@current)
  write_save()
  true
}

fn read_save() {
  text = Storage.get(:local, save_key)
  if text == @text_seen { return }
  @text_seen = text
  whole = if text is some(found) { Progress.read(found) } else { some(Progress {}) }
  if whole is none { @has_lost_games = true }
  @progress = whole else Progress.salvage(text else "")
}

fn write_save() {
  @saved.set(@progress)
  (@text_seen, @has_lost_games) = (Storage.get(:local, save_key), false)
}

fn is_save_damaged() -> Bool { @text_seen is some(text) and Progress.read(text) is none }

fn come_back() {
  follow_save()
  @has_lost_games = is_save_damaged()
}

fn follow_save() {
  read_save()
  if @progress.games.get(@pick.id()) != @last_seen { load(@pick) }
}

fn load(chosen: Pick) {
  interrupt()
  @history.clear()

  // The tries outlast another tab's move, but not the game that they were made in.
  is_same_game = chosen == @pick and @is_matching and @progress.games.has(chosen.id())
  if not is_same_game { @tries.clear() }
  (@pick, @current) = (chosen, @progress.resume(chosen))
  @last_seen = @progress.games.get(chosen.id())
}
