import icons { Icon }
import ../rules/dealer { hat_count }
import ../state/bench
import ./help { Help }
import ./rack { Rack }

pub view Masthead() {
  var is_rack_open = false
  var is_help_open = false

  <header class="masthead">
    <h1>"Inside the "<em>"Soup Hat"</em></h1>
    <p>"It feeds the ear. Find out why, and aim it at the mouth."</p>
    <button on.click={@is_rack_open = true}>
      <Icon name={icons.layout_grid}/>"Hat {bench.number} of {hat_count}"
    </button>
    <button on.click={@is_help_open = true}><Icon name={icons.book_open}/>"How to play"</button>
  </header>
  if @is_help_open { <Help on.close={@is_help_open = false}/> }
  if @is_rack_open { <Rack on.close={@is_rack_open = false}/> }
}
