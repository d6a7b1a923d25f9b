// The walls beyond the twelve hours: today's, and fresh ones.
import browser
import icons { Icon }
import locale
import widgets/dialog
import widgets/toasts
import ../copier { Copier }
import ../game
import ../rules/catalog { Scale }

action copy_link() {
  skip if running

  link = "{window.origin}{window.location.pathname}?wall={game.choice.code()}"
  if await Copier.write(link) == :copied {
    toasts.show("The link is copied.", kind: :success)
  } else {
    toasts.show("This browser wouldn’t copy the link, which is {link}", kind: :error, duration: 0s)
  }
}

fn open_todays_wall() {
  if locale.local_date(Clock.now()) is some(today) { game.open(:day(today)) }
}

pub view MoreWalls(on.close) {
  <dialog.Dialog aria-label="More walls" on.close={on.close()}>
    <h2>"More walls"</h2>
    <div class="choices">
      <button
        class="today"
        aria-label="Today’s wall"
        on.click={
          open_todays_wall()
          on.close()
        }
      >
        <b>"Today’s wall"</b>
        <small>"4 × 4, and the same for everyone"</small>
      </button>
      for scale in Scale.all {
        <button
          aria-label="A new {scale.name}"
          on.click={
            game.open_fresh(scale)
            on.close()
          }
        >
          <b>"A new {scale.name}"</b>
          <small>"{scale.recipe.grid.columns} × {scale.recipe.grid.rows}"</small>
        </button>
      }
    </div>
    <footer>
      <button class="ghost" on.click={copy_link()}>
        <Icon name={icons.link}/>"Copy a link to this wall"
      </button>
      <button on.click={on.close()}>"Cancel"</button>
    </footer>
  </dialog.Dialog>
}
