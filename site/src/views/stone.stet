// One tile of the wall.
import icons { Icon }
import ../game
import ../rules/carving { Inscription }
import ../rules/grid { Tile }
import ../rules/verdict { Verdict }
import ./plan { Plan }

table state_name(mark: Verdict?) -> Literal {
  none          => "open"
  some(:honest) => "honest"
  some(:lie)    => "lie"
}

pub view Stone(tile: Tile, inscription: Inscription, speaker: Tile?) {
  // A finger can't hover, so its first tap on a tile only shows what the tile refers to.
  var is_first_tap = false

  fn press() {
    if not @is_first_tap { game.cycle(tile) }
    @is_first_tap = false
    game.point_at(tile)
  }

  is_named = speaker is some(other) and game.wall.carving.inscriptions[other].named.has(tile)
  label = game.wall.carving.grid.label(tile)
  mark = game.board.marks[tile]

  <button
    id="tile-{tile}"
    class="plain stone"
    class.speaking={speaker == tile}
    class.named={is_named}
    class.dimmed={speaker is not none and speaker != tile and not is_named}
    data-mark={state_name(mark)}
    aria-label="{label}, {state_name(mark)}: {inscription.sentence.text()}"
    on.pointerenter={if not event.touch { game.point_at(tile) }}
    on.pointerleave={if not event.touch { game.leave(tile) }}
    on.focus={game.point_at(tile)}
    on.blur={game.leave(tile)}
    on.pointerdown={@is_first_tap = event.touch and game.pointed != tile}
    on.pointercancel={@is_first_tap = false}
    on.click={press()}
    on.contextmenu.prevent={game.toggle(tile, :lie)}
  >
    <span class="heading">
      <span class="label">{label}</span>
      if mark is some(verdict) {
        <Icon name={if verdict == :honest { icons.feather } else { icons.venetian_mask }}/>
        <span class="verdict">{verdict.name}</span>
      }
      <Plan grid={game.wall.carving.grid} speaker={tile} named={inscription.named}/>
    </span>
    <span class="sentence">
      <b>{inscription.sentence.subject}</b>" {inscription.sentence.predicate}."
    </span>
  </button>
}
