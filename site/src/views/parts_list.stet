// Each part of the pegboard's linkage, with the controls that change it.
import icons { Icon }
import ../rules/linkage { Hole, Pivot, Rod, last_column, last_row, longest_rod }
import ../rules/part { Part, all_parts }
import ../state/bench
import ./button { Button }
import ./hints { PeekButton }
import ./words { column_name, hole_name, part_name }

fn setting(part: Part) -> Text {
  match part {
    :pivot(pivot) => hole_name(bench.board.hole(pivot))
    :rod(rod) => "{bench.board.length(rod)}"
    :bend => bench.board.bend.name
  }
}

pub view PartsList() {
  <ul class="parts" tabindex="-1">
    for index, part in all_parts key index {
      <li class.open={bench.current.can_change(part)}>
        <Swatch part={part}/>
        <span class="name">{part_name(part)}</span>
        if bench.current.can_change(part) {
          <Control part={part}/>
          if bench.is_matching { <PeekButton part={part}/> }
        } else {
          <span class="control setting">{setting(part)}</span>
          <span class="lock"><Icon name={icons.lock}/></span>
        }
      </li>
    }
  </ul>
}

view Swatch(part: Part) {
  match part {
    :pivot(pivot) => <span class="swatch round of-{pivot.name}"></span>
    :rod(rod) => <span class="swatch of-{rod.name}"></span>
    :bend => <span class="swatch corner"></span>
  }
}

view Control(part: Part) {
  <span class="control">
    match part {
      :pivot(pivot) => <HolePicker pivot={pivot}/>
      :rod(rod) => <Stepper rod={rod}/>
      :bend => <Flipper/>
    }
  </span>
}

view Flipper() {
  <span class="setting side" aria-live="polite">{setting(:bend)}</span>
  <button class="small" on.click={bench.flip()}>"Flip the elbow"</button>
}

view Stepper(rod: Rod) {
  length = bench.board.length(rod)
  name = part_name(:rod(rod))

  <Button
    class="icon small"
    aria-label="{name} shorter"
    is_disabled={length == 1}
    on.click={bench.resize(rod, -1)}
  >
    <Icon name={icons.minus}/>
  </Button>
  <span class="setting" aria-live="polite">"{length}"</span>
  <Button
    class="icon small"
    aria-label="{name} longer"
    is_disabled={length == longest_rod}
    on.click={bench.resize(rod, 1)}
  >
    <Icon name={icons.plus}/>
  </Button>
}

view HolePicker(pivot: Pivot) {
  hole = bench.board.hole(pivot)
  name = part_name(:pivot(pivot))

  <select
    aria-label="{name} column"
    value={hole.column}
    on.change={bench.move_pivot(pivot, Hole { ..hole, column: value })}
  >
    for column in 0..=last_column { <option value={column}>{column_name(column)}</option> }
  </select>
  <select
    aria-label="{name} row"
    value={hole.row}
    on.change={bench.move_pivot(pivot, Hole { ..hole, row: value })}
  >
    for row in 0..=last_row { <option value={row}>"{row + 1}"</option> }
  </select>
}
