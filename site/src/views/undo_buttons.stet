import icons { Icon }
import ./button { Button }

pub view UndoButtons(can_undo: Bool, can_redo: Bool, on.undo, on.redo) {
  <Button class="icon ghost" aria-label="Undo" is_disabled={not can_undo} on.click={on.undo()}>
    <Icon name={icons.undo_2}/>
  </Button>
  <Button class="icon ghost" aria-label="Redo" is_disabled={not can_redo} on.click={on.redo()}>
    <Icon name={icons.redo_2}/>
  </Button>
}
