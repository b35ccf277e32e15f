// What's shown in place of a hat, for a code that isn't one's.
import ./rack { Rack }

pub view BadAddress() {
  var is_rack_open = false

  <section class="bad-address">
    <h2>"That address isn't a hat."</h2>
    <p>"It may have been cut short or miscopied. Ask for it again, or take a hat from the rack."</p>
    <button class="primary" on.click={@is_rack_open = true}>"Open the rack"</button>
  </section>
  if @is_rack_open { <Rack on.close={@is_rack_open = false}/> }
}
