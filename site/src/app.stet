import site
import widgets/toasts
import widgets/tooltips
import ./copier { BrowserCopier, Copier }
import ./game
import ./keys
import ./lesson
import ./place
import ./views/desert { Desert }
import ./views/masthead { Masthead }
import ./views/speech { Speech }
import ./views/sphinx { Mood, Sphinx }
import ./views/temple { Temple }
import ./views/tools { Tools }

with Copier = BrowserCopier {}

const config = site.Config { base: "./" }

live mood: Mood = if game.is_solved {
  :delighted
} else if lesson.is_open {
  :pondering
} else if game.cracked.size > 0 {
  :troubled
} else {
  :calm
}

// A wall outside the twelve hours is a night in itself, so solving it brings the dawn.
live hour = if game.choice is :hour(chosen) { chosen.number() } else { 11 }

live is_dawn =
  game.is_solved and (game.choice is not :hour(_) or game.journal.unsolved_hours().is_empty())

task report_broken_link {
  run while game.is_link_broken

  toasts.show("That link names no wall, so here is another.", kind: :warning)
}

task report_unreadable_save {
  run while game.is_save_unreadable

  toasts.show("Your saved marks couldn’t be read, so the walls start afresh.", kind: :warning)
}

view Page() {
  <div
    class="page dark"
    class.supposing={game.board.is_supposing}
    on.keydown={keys.press(event)}
    on.mousedown={if event.button == 0 { place.begin_press() }}
    on.mouseup={place.end_press()}
  >
    <Desert hour={@hour} is_dawn={@is_dawn}/>
    <Masthead/>
    <main>
      <div class="site"><Temple/></div>
      <aside>
        <Speech/>
        <div class="figure"><Sphinx mood={@mood}/></div>
        <Tools/>
      </aside>
    </main>
    <toasts.ToastList class="notices"/>
    <tooltips.Tooltips/>
  </div>
}
