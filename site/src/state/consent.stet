// Asks the player before a move that costs stars.
import widgets/dialog
import ./bench

// A yes only counts for the game that it was asked about. Another tab, or a trial that's running,
// may change the game while the question is open.
pub fn agrees(question: Str, detail: Str, accept: Str) -> Bool {
  asked_about = bench.current
  is_accepted = await dialog.confirm(question, detail: detail, accept: accept)
  is_accepted and bench.current == asked_about
}
