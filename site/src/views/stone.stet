// One tile of the wall.
import icons { Icon }
import ../game
import ../rules/carving { Inscription }
import ../rules/grid { Tile }
import ../rules/verdict { Verdict }

table state_name(mark: Verdict?) -> Literal {
  none          => "open"
  some(:honest) => "honest"
  some(:lie)    => "lie"
}

pub view Stone(tile: Tile, inscription: Inscription) {
  label = game.wall.carving.grid.label(tile)
  mark = game.board.marks[tile]

  <button
    id="tile-{tile}"
    class="plain stone"
    data-mark={state_name(mark)}
    aria-label="{label}, {state_name(mark)}: {inscription.sentence.text()}"
    on.click={game.cycle(tile)}
    on.contextmenu.prevent={game.toggle(tile, :lie)}
  >
    <span class="heading">
      <span class="label">{label}</span>
      if mark is some(verdict) {
        <Icon name={if verdict == :honest { icons.feather } else { icons.venetian_mask }}/>
        <span class="verdict">{verdict.name}</span>
      }
    </span>
    <span class="sentence">
      <b>{inscription.sentence.subject}</b>" {inscription.sentence.predicate}."
    </span>
  </button>
}
