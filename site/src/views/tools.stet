// The buttons under the sphinx.
import icons { Icon }
import ../game
import ../lesson

pub view Tools() {
  <div class="tools" role="group" aria-label="Tools">
    <button
      class="primary"
      disabled={game.is_solved or lesson.advice is not none}
      on.click={lesson.go_on()}
    >
      <Icon name={icons.lightbulb}/>"Hint"
    </button>
  </div>
}
