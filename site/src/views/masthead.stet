// The page's title, and the ways to another wall.
import icons { Icon }
import ../game
import ../rules/catalog { Choice, Hour }
import ./help { Help }
import ./more_walls { MoreWalls }

pub view Masthead() {
  var is_choosing = false
  var is_reading_help = false

  <header>
    <h1>"The Sphinx’s Wall"</h1>
    <nav aria-label="The hours of the night">
      for hour in Hour.all { <HourLink hour={hour}/> }
    </nav>
    <div class="actions">
      <button class="ghost" on.click={@is_choosing = true}>
        <Icon name={icons.pyramid}/>"More walls"
      </button>
      <button
        class="ghost icon"
        aria-label="How to play"
        data-tip="How to play"
        on.click={@is_reading_help = true}
      >
        <Icon name={icons.circle_question_mark}/>
      </button>
    </div>
  </header>
  if @is_reading_help { <Help on.close={@is_reading_help = false}/> }
  if @is_choosing { <MoreWalls on.close={@is_choosing = false}/> }
}

view HourLink(hour: Hour) {
  choice = Choice.hour(hour)
  is_solved = game.journal.has_solved(choice)

  <a
    href="?wall={choice.code()}"
    class.solved={is_solved}
    aria-current={if game.choice == choice { "page" }}
    aria-label="Hour {hour.number()}{if is_solved { ", solved" } else { "" }}"
  >
    "{hour.number()}"
  </a>
}
