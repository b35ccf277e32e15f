// Each part of the pegboard's linkage or of the draft, with the controls that change it.
import icons { Icon }
import ../rules/linkage { Bend, Hole, Length, Pivot, Rod, last_column, last_row, longest_rod }
import ../rules/part { Part, all_parts }
import ../state/bench
import ../state/drafting
import ../state/editing { linkage_editor }
import ./button { Button }
import ./hints { PeekButton }
import ./words { column_name, hole_name, part_name }

fn setting(part: Part) -> Text {
  match part {
    :pivot(pivot) => hole_name(bench.board.hole(pivot))
    :rod(rod) => "{bench.board.length(rod)}"
    :bend => bench.board.bend.name
  }
}

pub view PartsList() {
  <ul class="parts" tabindex="-1">
    for index, part in all_parts key index {
      <li class.open={bench.current.can_change(part)}>
        <Swatch part={part}/>
        <span class="name">{part_name(part)}</span>
        if bench.current.can_change(part) {
          <Control part={part} editor={bench.editor}/>
          if bench.is_matching { <PeekButton part={part}/> }
        } else {
          <span class="control setting">{setting(part)}</span>
          <span class="lock"><Icon name={icons.lock}/></span>
        }
      </li>
    }
  </ul>
}

pub view DraftPartsList() {
  <ul class="parts drafted" tabindex="-1">
    for index, part in all_parts key index {
      <li class="open">
        <Swatch part={part}/>
        <span class="name">{part_name(part)}</span>
        <Control part={part} editor={drafting.editor}/>
        <label class="hide">
          <input
            type="checkbox"
            aria-label="Hide the {part_name(part).lower_ascii()}"
            checked={drafting.shown.hidden.has(part)}
            on.change={drafting.set_hidden(part, checked)}
          />
          "Hide"
        </label>
      </li>
    }
  </ul>
}

view Swatch(part: Part) {
  match part {
    :pivot(pivot) => <span class="swatch round of-{pivot.name}"></span>
    :rod(rod) => <span class="swatch of-{rod.name}"></span>
    :bend => <span class="swatch corner"></span>
  }
}

view Control(part: Part, editor: linkage_editor) {
  linkage = editor.shown

  <span class="control">
    match part {
      :pivot(pivot) => <HolePicker
        pivot={pivot}
        hole={linkage.hole(pivot)}
        on.move={editor.move_pivot(pivot, value)}
      />
      :rod(rod) => <Stepper
        rod={rod}
        length={linkage.length(rod)}
        on.resize={editor.resize(rod, value)}
      />
      :bend => <Flipper bend={linkage.bend} on.flip={editor.flip()}/>
    }
  </span>
}

view Flipper(bend: Bend, on.flip) {
  <span class="setting side" aria-live="polite">{bend.name}</span>
  <button class="small" on.click={on.flip()}>"Flip the elbow"</button>
}

view Stepper(rod: Rod, length: Length, on.resize: Int) {
  name = part_name(:rod(rod))

  <Button
    class="icon small"
    aria-label="{name} shorter"
    is_disabled={length == 1}
    on.click={on.resize(-1)}
  >
    <Icon name={icons.minus}/>
  </Button>
  <span class="setting" aria-live="polite">"{length}"</span>
  <Button
    class="icon small"
    aria-label="{name} longer"
    is_disabled={length == longest_rod}
    on.click={on.resize(1)}
  >
    <Icon name={icons.plus}/>
  </Button>
}

view HolePicker(pivot: Pivot, hole: Hole, on.move: Hole) {
  name = part_name(:pivot(pivot))

  <select
    aria-label="{name} column"
    value={hole.column}
    on.change={on.move(Hole { ..hole, column: value })}
  >
    for column in 0..=last_column { <option value={column}>{column_name(column)}</option> }
  </select>
  <select aria-label="{name} row" value={hole.row} on.change={on.move(Hole { ..hole, row: value })}>
    for row in 0..=last_row { <option value={row}>"{row + 1}"</option> }
  </select>
}
