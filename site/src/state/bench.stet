// The hat that's on the workbench, and the moves that the player makes with it.
import ../rules/code { Serial }
import ../rules/linkage { Linkage }
import ../rules/motion { Angle }
import ../rules/part { Part }
import ../rules/pick { Pick }
import ../rules/progress { SavedGame }
import ../rules/survey { Reading }
import ../rules/tries { Try }
import ./address
import ./crank
import ./editing { linkage_editor, undoable }
import ./save
import ./trials

pub var pick: Pick = if address.place is :hat(asked) {
  asked
} else {
  :rack(save.progress.next_unserved(0) else 1)
}

pub var current = save.progress.resume(@pick)

// Another tab's game takes this one's place, even if that's only found out as a move is saved.
live saved = save.saved_game(() => @pick.id(), on.replace: load(@pick))

pub live history = undoable<Linkage>(() => @current.board, put_on_board)

// In a repair, moving one pivot puts the other back. Even picking one up calls off a trial.
pub live editor = linkage_editor(
  () => @current.board,
  (pivot, hole) => @current.board_with_pivot(pivot, hole),
  on.pick_up: interrupt(),
  on.change: @history.change_to(value),
)

// The linkage that's shown on the pegboard, which follows a drag.
pub live board = @editor.shown

pub live board_path = motion.path(@board)
pub live hat_path = motion.path(@current.hat.linkage)
pub live is_matching = @current.stage == :matching

// The marks are put away once they've done their job.
pub live readings: List<Reading> = if @is_matching {
  survey.read_marks(@current.marks, @board, @current.hat.linkage)
} else {
  []
}

pub live guessed_path = survey.guessed_path(@readings)
pub live best_try: Try? = trials.best_try_in(@current)

// A trial is always of the board that's shown, and never of one that jams.
tested claim if crank.is_on_trial { @board == @current.board and @board.turns_fully() }

// Forgetting the game counts as replacing it, so a new one is loaded.
pub fn start_over() { @saved.forget(@pick.id(), @saved.seen) }

// This does nothing unless the hat's save is still the one that was seen.
pub fn throw_away(serial: Serial, seen: SavedGame?) { @saved.forget(serial, seen) }

pub fn mark() {
  crank.stop()
  @current.mark(crank.angle)
  @saved.keep(@current)
}

pub fn unmark(angle: Angle) {
  @current.unmark(angle)
  @saved.keep(@current)
}

pub fn peek(part: Part) {
  interrupt()
  @current.peek(part)
  @saved.keep(@current)

  // The earlier boards may have had this part wrong, and it can't be changed now.
  @history.clear()
}

pub fn show_repair() {
  @current.show_repair()
  @saved.keep(@current)
}

// Runs one whole turn, and then judges it.
pub action run_trial() {
  restart if running

  // This drops any drag, which may put a jammed linkage back on the pegboard.
  interrupt()
  if not @board.turns_fully() { return }
  if not await crank.turn_once() { return }
  match @current.stage {
    :matching => trials.judge_match(edit @current)
    :repairing => trials.judge_dinner(edit @current)
    :served => {}
  }

  if trials.miss is some(miss) {
    crank.stop_at(miss.angle)
  } else {
    @saved.keep(@current)
    @history.clear()
    crank.show_off()
  }
}

pub fn go_back_to_best_try() {
  if @best_try is some(best) { @editor.rebuild(best.board) }
}

fn put_on_board(changed: Linkage) -> Bool {
  interrupt()
  @current.rebuild(changed) and @saved.keep(@current)
}

// A trial only speaks for the linkage that it started with.
pub fn interrupt() {
  crank.cancel_trial()
  @editor.cancel_drag()
  trials.forget_verdict()
}

pub fn load(chosen: Pick) {
  interrupt()
  @history.clear()

  // The tries outlast another tab's move, but not the game that they were made in.
  is_same_game = chosen == @pick and @is_matching and save.progress.games.has(chosen.id())
  if not is_same_game { trials.forget_tries() }
  (@pick, @current) = (chosen, save.progress.resume(chosen))
}
