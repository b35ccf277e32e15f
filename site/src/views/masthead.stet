import icons { Icon }
import ../rules/dealer { hat_count }
import ../state/bench
import ./rack { Rack }

pub view Masthead() {
  var is_rack_open = false

  <header class="masthead">
    <h1>"Inside the "<em>"Soup Hat"</em></h1>
    <p>"It feeds the ear. Find out why, and aim it at the mouth."</p>
    <button on.click={@is_rack_open = true}>
      <Icon name={icons.layout_grid}/>"Hat {bench.number} of {hat_count}"
    </button>
  </header>
  if @is_rack_open { <Rack on.close={@is_rack_open = false}/> }
}
