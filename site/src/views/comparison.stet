// The pegboard's path, drawn over what it's aiming for: first the hat's marks, and then the mouth.
import ../rules/hat { mouth, reach }
import ../state/bench
import ../state/crank
import ./sketch { line_through, loop_through, translate }

pub view Comparison(pin_radius: F64) {
  if not bench.is_matching {
    <circle class="target" cx={mouth.x} cy={mouth.y} r={reach}/>
  }
  <path class="guessed-path" d={loop_through(bench.guessed_path)}/>
  <path class="own-path" d={loop_through(bench.board_path)}/>
  if crank.is_on_trial and bench.is_matching {
    <path class="trail" d={line_through(bench.hat_path[..crank.degrees.to_int_clamped(0, 360)])}/>
  }
  for reading in bench.readings {
    own = reading.own_spot else continue
    <path class="string" d={line_through([reading.spot, own])}/>
    <circle class="own-spot" cx={own.x} cy={own.y} r={pin_radius * 0.45}/>
  }
  <Pins radius={pin_radius}/>
}

pub view Pins(radius: F64) {
  for index, reading in bench.readings {
    <g class="pin" transform={translate(reading.spot)}>
      <g transform="scale({radius / 10.0})"><circle r="10"/><text y="4.6">"{index + 1}"</text></g>
    </g>
  }
}
