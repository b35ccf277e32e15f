// Wrapping a draft up, and the dialog that gives its address.
import icons { Icon }
import widgets/dialog
import ../rules/code { Design, Serial }
import ../rules/parcel { wrap }
import ../state/address
import ../state/drafting
import ./button { Button }
import ./names { hat_name }

pub view WrapButton() {
  // This stays the hat that was wrapped, even if another tab changes the draft.
  var wrapped: Serial? = none

  <Button
    class="primary wrap"
    is_disabled={not drafting.findings.are_all_clear()}
    on.click={@wrapped = wrap(Design { draft: drafting.shown })?.serial}
  >
    <Icon name={icons.gift}/> "Wrap it up"
  </Button>
  if @wrapped is some(serial) { <Wrapped serial={serial} on.close={@wrapped = none}/> }
}

view Wrapped(serial: Serial, on.close) {
  var notice = ""
  var whole_address = address.in_full(serial)

  action copy_address() {
    skip if running

    is_copied = await Clipboard.write(@whole_address)
    @notice = if is_copied {
      "Copied."
    } else {
      "This browser wouldn't copy it. Select it instead."
    }
  }

  <dialog.Dialog aria-label="Your hat is wrapped" on.close={on.close()}>
    <h2>"{hat_name(serial)} is wrapped"</h2>
    <p>"Whoever opens this address gets your hat, with the felt on."</p>
    <p class="address">{@whole_address}</p>
    <p class="notice" role="status">{@notice}</p>
    <footer>
      <button class="ghost" on.click={on.close()}>"Close"</button>
      <a class="button" href={address.link_to(serial)} on.click={on.close()}>"Play it"</a>
      <button class="primary" autofocus on.click={copy_address()}>"Copy the address"</button>
    </footer>
  </dialog.Dialog>
}
