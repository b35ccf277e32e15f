import icons { Icon }
import ../rules/dealer { hat_count }
import ../state/address
import ../state/bench
import ./help { Help }
import ./names { hat_name }
import ./rack { Rack }

fn rack_label() -> Text {
  if not address.is_playing { return "The hat rack" }
  match bench.pick {
    :rack(number) => "Hat {number} of {hat_count}"
    :parcel(parcel) => hat_name(parcel.serial)
  }
}

pub view Masthead() {
  var is_rack_open = false
  var is_help_open = false

  <header class="masthead">
    <h1>"Inside the "<em>"Soup Hat"</em></h1>
    <p>"It feeds the ear. Find out why, and aim it at the mouth."</p>
    <button on.click={@is_rack_open = true}>
      <Icon name={icons.layout_grid}/>{rack_label()}
    </button>
    <button on.click={@is_help_open = true}><Icon name={icons.book_open}/>"How to play"</button>
  </header>
  if @is_help_open { <Help on.close={@is_help_open = false}/> }
  if @is_rack_open { <Rack on.close={@is_rack_open = false}/> }
}
