// A hint, as the sphinx tells it.
import ../game
import ../lesson
import ../rules/argument { Argument }
import ../rules/grid { Tile }
import ../rules/hint { Hint }
import ../rules/narration { labels_of }
import ../rules/walkthrough { summing_up }
import ./prose { Prose }

pub view Advice(hint: Hint) {
  // On a narrow screen the hint is under the wall. Left to itself, the browser would scroll its
  // button to the middle of the window, so this starts from the top and goes no further than it
  // must.
  task keep_wall_in_view {
    restart on lesson.told.size

    if not Window.matches_media("(max-width: 860px)") { return }
    await next_draw()
    Window.scroll("html", 0, 0)
    Window.scroll_into_view("speech")
  }

  match hint {
    :mistakes(tiles) => <Mistakes tiles={tiles}/>
    :argument(argument) => <Walkthrough argument={argument}/>
  }
}

view Mistakes(tiles: [Tile]) {
  <h2>"Something has gone astray."</h2>
  <p>
    "I can’t reason from a wrong mark, and you have misjudged {labels_of(game.wall.carving, tiles)}."
  </p>
  <footer>
    <button on.click={lesson.close()}>"Close"</button>
    <button class="primary" autofocus on.click={lesson.go_on()}>
      "Clear {tiles.size.with_noun("mark", "marks")}"
    </button>
  </footer>
}

view Walkthrough(argument: Argument) {
  <ol class="beats">
    for index, beat in lesson.told key index {
      is_latest = index == lesson.told.size - 1
      <li class.latest={is_latest} class.broken={is_latest and lesson.is_finished}>
        <Prose words={if is_latest { beat.text } else { beat.gist }}/>
      </li>
    }
  </ol>
  if lesson.is_finished {
    <p class="summing-up">{summing_up(argument, game.wall.carving)}</p>
  } else if lesson.told is [opening] {
    <p class="aside">
      "Now read {game.wall.carving.grid.label(opening.speaker)}. Can you see where this leads?"
    </p>
  }
  <footer>
    <button on.click={lesson.close()}>"Close"</button>
    <button disabled={lesson.told.size == 1} on.click={lesson.go_back()}>"Back"</button>
    <button class="primary" autofocus on.click={lesson.go_on()}>
      if lesson.is_finished {
        "Mark {game.wall.carving.grid.label(argument.tile)}"
      } else {
        "And then?"
      }
    </button>
  </footer>
}
