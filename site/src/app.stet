import widgets/dialog
import widgets/tooltips
import ./views/hints { RepairAdvice }
import ./rules/game { Game }
import ./rules/progress { Progress }
import ./rules/tries { Try }
import ./state/address
import ./state/bench
import ./state/consent
import ./state/crank
import ./state/keys
import ./state/save
import ./state/trials
import ./views/bad_address { BadAddress }
import ./views/close_up { CloseUp }
import ./views/marks_list { MarksList }
import ./views/crank_controls { CrankControls, MarkButton }
import ./views/guest { wearer_of }
import ./views/hat_picture { HatPicture }
import ./views/parts_list { PartsList }
import ./views/trial { Trial }
import ./views/steps { Steps }
import ./views/dinner { Dinner }
import ./views/masthead { Masthead }
import ./views/pegboard { Pegboard }
import ./views/undo_buttons { UndoButtons }
import ./views/workshop { Workshop }

// A star is spent, or a dinner's stars given up, only after the player has agreed, for that game.
claim before bench.peek(_) {
  dialog.confirm returned true and consent.agrees returned true
}

claim before bench.show_repair() {
  dialog.confirm returned true and consent.agrees returned true
}

claim before bench.start_over() {
  dialog.confirm returned true and consent.agrees returned true
}

claim before bench.throw_away(_, _) { dialog.confirm returned true }

claim never uses Game.peek except [bench.peek, Progress.resume]
claim never uses Game.show_repair except [bench.show_repair, Progress.resume]
claim never uses Progress.forget except [bench.start_over, bench.throw_away]

// A verdict, or a try, comes only at the end of a whole turn.
claim before trials.judge_match(_) { crank.turn_once returned true }
claim before trials.judge_dinner(_) { crank.turn_once returned true }
claim never uses Game.try_match except [trials.judge_match, Progress.resume]
claim never uses Game.try_serving except [trials.judge_dinner, Progress.resume]
claim never uses Try.new except [trials.judge_match]

// This is the width at which style.css goes down to one column.
const phone_width = "(width <= 40rem)"

var is_phone = Window.matches_media(phone_width)

task follow_width {
  loop {
    await Window.wait_for(["resize"])
    @is_phone = Window.matches_media(phone_width)
  }
}

view Page() {
  <main class="page-layout light" on.keydown={keys.press(event)}>
    <Masthead/>
    <div class="guide">
      if save.has_lost_games {
        <p class="damaged alert warning" role="alert">
          "Some saved games couldn't be read, so those hats start afresh."
        </p>
      }
      if address.is_playing { <Steps/> }
    </div>
    if address.is_playing {
      <HatColumn/>
      <BoardColumn/>
      <PartsColumn/>
    } else if address.place == :workshop {
      <Workshop is_phone={@is_phone}/>
    } else {
      <BadAddress/>
    }
    <dialog.ConfirmDialog/>
    <tooltips.Tooltips/>
  </main>
}

view HatColumn() {
  var has_appeared = false
  live is_served = bench.current.stage == :served

  // On a phone, the guest is far above the buttons that serve dinner and fetch the next hat.
  task show_guest {
    restart on @is_served

    if @has_appeared { Window.scroll_into_view("guest") }
    @has_appeared = true
  }

  wearer = wearer_of(bench.pick.id())
  remark = if @is_served { wearer.thanks } else { wearer.complaint }

  <section id="guest">
    <hgroup><h2>{wearer.title}</h2><p>"“{remark}”"</p></hgroup>
    <div class="frame"><HatPicture/></div>
    <CrankControls/>
    if bench.is_matching { <MarkButton/> }
  </section>
}

view BoardColumn() {
  <section class="board" tabindex="-1">
    <header>
      <hgroup><h2>"Your pegboard"</h2><p>"The same crank turns them both."</p></hgroup>
      <UndoButtons history={bench.history}/>
    </header>
    <div class="frame"><Pegboard/></div>
    if not @is_phone { <Aids/> }
  </section>
}

// On a phone these go below the notes, so that the rods are in sight as they're changed. A style
// could move them too, but the Tab key and a screen reader wouldn't follow.
view Aids() {
  match bench.current.stage {
    :matching => <MarksList/>
    :repairing => <RepairAdvice/>
    :served => {}
  }
}

view PartsColumn() {
  <section class="notes" tabindex="-1">
    <hgroup>
      <h2>"The inventor's notes"</h2>
      <p>
        if bench.is_matching {
          "Soup has smudged some parts. Work them out."
        } else {
          "With the felt off, every part is known."
        }
      </p>
    </hgroup>
    <PartsList/>
    if @is_phone { <Aids/> }
    if bench.current.stage == :served { <Dinner/> } else { <CloseUp/> }
    <Trial/>
  </section>
}
