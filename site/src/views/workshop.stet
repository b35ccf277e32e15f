// The screen on which a hat is made.
import icons { Icon }
import ../state/crank
import ../state/drafting
import ./checklist { CheckCount, Checklist }
import ./crank_controls { CrankControls }
import ./draft_picture { DraftPicture }
import ./parts_list { DraftPartsList }
import ./undo_buttons { UndoButtons }
import ./wrapping { WrapButton }

// On a phone the crank's controls go below the parts, so that those fit with the picture. The
// checks are then out of sight, so they're counted above the parts.
pub view Workshop(is_phone: Bool) {
  task start_crank { crank.show_off() }

  <section class="fitting">
    <hgroup>
      <h2>"The workshop"</h2><p>"Make a hat that feeds the ear, for a friend to mend."</p>
    </hgroup>
    <div class="frame"><DraftPicture/></div>
    if not is_phone { <CrankControls/> }
  </section>
  <section class="drafting" tabindex="-1">
    <header>
      <hgroup>
        <h2>"Your draft"</h2>
        if is_phone { <CheckCount findings={drafting.findings}/> }
        <p>"Tick the parts to keep secret."</p>
      </hgroup>
      <UndoButtons history={drafting.history}/>
    </header>
    <DraftPartsList/>
    <button on.click={drafting.surprise()}><Icon name={icons.dices}/>"Surprise me"</button>
    if is_phone { <CrankControls/> }
  </section>
  <section class="checking" tabindex="-1">
    <hgroup><h2>"Six checks"</h2><p>"A hat has to pass them all."</p></hgroup>
    <Checklist findings={drafting.findings}/>
    <WrapButton/>
  </section>
}
