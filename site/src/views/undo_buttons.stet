import icons { Icon }
import ../state/editing { undoable }
import ./button { Button }

pub view UndoButtons<T: Copy + Equal + Owned>(history: undoable<T>) {
  <Button
    class="icon ghost"
    aria-label="Undo"
    is_disabled={not history.can_undo}
    on.click={history.undo()}
  >
    <Icon name={icons.undo_2}/>
  </Button>
  <Button
    class="icon ghost"
    aria-label="Redo"
    is_disabled={not history.can_redo}
    on.click={history.redo()}
  >
    <Icon name={icons.redo_2}/>
  </Button>
}
