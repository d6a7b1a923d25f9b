// A hint, as the sphinx tells it.
import ../game
import ../lesson
import ../rules/argument { Argument }
import ../rules/grid { Tile }
import ../rules/hint { Hint }
import ../rules/narration { labels_of }
import ../rules/walkthrough { summing_up }
import ./narrow
import ./prose { Prose }

pub view Advice(hint: Hint) {
  // On a narrow screen the hint is under the wall, and has to be read beside it.
  task keep_wall_in_view {
    restart on lesson.told.size

    await narrow.scroll_down_to("speech")
  }

  match hint {
    :mistakes(tiles) => <Mistakes tiles={tiles}/>
    :argument(argument) => <Walkthrough argument={argument}/>
  }
}

view Mistakes(tiles: [Tile]) {
  <h2>"Something has gone astray."</h2>
  <p>
    "I can’t reason from a wrong mark, and you have misjudged {labels_of(game.wall.carving, tiles)}."
  </p>
  <footer>
    <button on.click={lesson.close()}>"Close"</button>
    <button class="primary" autofocus on.click={lesson.go_on()}>
      "Clear {tiles.size.with_noun("mark", "marks")}"
    </button>
  </footer>
}

view Walkthrough(argument: Argument) {
  <ol class="beats">
    for index, beat in lesson.told key index {
      is_latest = index == lesson.told.size - 1
      <li class.latest={is_latest} class.broken={is_latest and lesson.is_finished}>
        <Prose words={if is_latest { beat.text } else { beat.gist }}/>
      </li>
    }
  </ol>
  if lesson.is_finished {
    <p class="summing-up">{summing_up(argument, game.wall.carving)}</p>
  } else if lesson.told is [opening] {
    <p class="aside">
      "Now read {game.wall.carving.grid.label(opening.speaker)}. Can you see where this leads?"
    </p>
  }
  <footer>
    <button on.click={lesson.close()}>"Close"</button>
    <button disabled={lesson.told.size == 1} on.click={lesson.go_back()}>"Back"</button>
    <button class="primary" autofocus on.click={lesson.go_on()}>
      if lesson.is_finished {
        "Mark {game.wall.carving.grid.label(argument.tile)}"
      } else {
        "And then?"
      }
    </button>
  </footer>
}
