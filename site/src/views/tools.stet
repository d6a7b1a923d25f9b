// The buttons under the sphinx.
import icons { Icon }
import ../game
import ../hints
import ../lesson

pub view Tools() {
  <div class="tools" class.behind-hint={lesson.is_open} role="group" aria-label="Tools">
    <button class="primary" disabled={not hints.can_ask} on.click={hints.ask()}>
      <Icon name={icons.lightbulb}/>"Hint"
    </button>
    <button
      data-tip="Try out marks in chalk"
      disabled={game.is_solved or game.board.is_supposing}
      on.click={game.suppose()}
    >
      <Icon name={icons.pencil}/>"Suppose"
    </button>
    <button
      class="icon"
      aria-label="Undo"
      data-tip="Undo"
      disabled={not game.can_undo}
      on.click={game.undo_move()}
    >
      <Icon name={icons.undo_2}/>
    </button>
    <button
      class="icon"
      aria-label="Redo"
      data-tip="Redo"
      disabled={not game.can_redo}
      on.click={game.redo_move()}
    >
      <Icon name={icons.redo_2}/>
    </button>
    <button
      class="icon"
      aria-label="Start over"
      data-tip="Start over"
      disabled={game.is_blank}
      on.click={game.start_over()}
    >
      <Icon name={icons.brush_cleaning}/>
    </button>
  </div>
}
