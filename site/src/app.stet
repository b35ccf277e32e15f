import icons { Icon }
import ./state/bench
import ./views/close_up { CloseUp }
import ./views/marks_list { MarksList }
import ./views/crank_controls { CrankControls, MarkButton }
import ./views/guest { wearer_of }
import ./views/hat_picture { HatPicture }
import ./views/parts_list { PartsList }
import ./views/trial { Trial }
import ./views/pegboard { Pegboard }

view Page() {
  <main class="light">
    <header><h1>"Inside the " <em>"Soup Hat"</em></h1></header>
    <div class="workshop">
      <HatColumn/>
      <BoardColumn/>
      <PartsColumn/>
    </div>
  </main>
}

view HatColumn() {
  wearer = wearer_of(bench.number)

  <section>
    <hgroup><h2>{wearer.title}</h2><p>"“{wearer.complaint}”"</p></hgroup>
    <div class="frame"><HatPicture/></div>
    <CrankControls/>
    <MarkButton/>
  </section>
}

view BoardColumn() {
  <section>
    <header>
      <hgroup><h2>"Your pegboard"</h2><p>"The same crank turns them both."</p></hgroup>
      <button
        class="icon ghost"
        aria-label="Undo"
        disabled={not bench.history.can_undo()}
        on.click={bench.undo()}
      >
        <Icon name={icons.undo_2}/>
      </button>
      <button
        class="icon ghost"
        aria-label="Redo"
        disabled={not bench.history.can_redo()}
        on.click={bench.redo()}
      >
        <Icon name={icons.redo_2}/>
      </button>
    </header>
    <div class="frame"><Pegboard/></div>
    <MarksList/>
  </section>
}

view PartsColumn() {
  <section>
    <hgroup>
      <h2>"The inventor's notes"</h2><p>"What's legible is locked. The rest is soup stains."</p>
    </hgroup>
    <PartsList/>
    <CloseUp/>
    <Trial/>
  </section>
}
