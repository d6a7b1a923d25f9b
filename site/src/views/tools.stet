// The buttons under the sphinx.
import icons { Icon }
import ../chalk
import ../game
import ../lesson

pub view Tools() {
  <div class="tools" class.behind-hint={lesson.advice is not none} role="group" aria-label="Tools">
    <button
      class="primary"
      disabled={not (lesson.can_help or chalk.can_hint) or lesson.advice is not none}
      on.click={if game.board.is_supposing { chalk.hint() } else { lesson.go_on() }}
    >
      <Icon name={icons.lightbulb}/>"Hint"
    </button>
    <button
      data-tip="Try out marks in chalk"
      disabled={game.is_solved or game.board.is_supposing}
      on.click={game.suppose()}
    >
      <Icon name={icons.pencil}/>"Suppose"
    </button>
    <button
      class="icon"
      aria-label="Undo"
      data-tip="Undo"
      disabled={not game.can_undo}
      on.click={game.undo_move()}
    >
      <Icon name={icons.undo_2}/>
    </button>
    <button
      class="icon"
      aria-label="Redo"
      data-tip="Redo"
      disabled={not game.can_redo}
      on.click={game.redo_move()}
    >
      <Icon name={icons.redo_2}/>
    </button>
    <button
      class="icon"
      aria-label="Start over"
      data-tip="Start over"
      disabled={game.is_blank}
      on.click={game.start_over()}
    >
      <Icon name={icons.brush_cleaning}/>
    </button>
  </div>
}
