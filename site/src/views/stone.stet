// One tile of the wall.
import icons { Icon }
import ../game
import ../place
import ../rules/carving { Inscription }
import ../rules/grid { Tile }
import ../rules/scene { Face }
import ../rules/verdict { Verdict }
import ../showing
import ./plan { Plan }
import ./prose { Prose }

table state_name(mark: Verdict?) -> Literal {
  none          => "open"
  some(:honest) => "honest"
  some(:lie)    => "lie"
}

// What a screen reader hears of a face, as in "honest, in chalk, cracked".
fn spoken(face: Face) -> Text {
  var words: Text = "{state_name(face.mark)}"
  if face.chalk_number is not none { words += ", in chalk" }
  if face.is_guess { words += ", a guess" }
  if face.is_cracked { words += ", cracked" }
  words
}

pub view Stone(tile: Tile, inscription: Inscription, face: Face) {
  // A finger can't hover, so its first tap on a tile only shows what the tile refers to.
  var is_first_tap = false

  fn press() {
    place.point_at(tile)
    if not @is_first_tap { game.click(tile) }
    @is_first_tap = false
  }

  speaker = showing.speaker
  is_named = speaker is some(other) and game.wall.carving.inscriptions[other].named.has(tile)
  label = game.wall.carving.grid.label(tile)
  mark = face.mark

  <button
    id="tile-{tile}"
    class="plain stone"
    class.speaking={speaker == tile}
    class.named={is_named}
    class.dimmed={speaker is not none and speaker != tile and not is_named and not game.is_solved}
    class.cracked={face.is_cracked}
    class.chalked={face.chalk_number is not none}
    class.guess={face.is_guess}
    class.gilded={game.is_solved and mark == :honest}
    style.--order={tile}
    data-mark={state_name(mark)}
    aria-label="{label}, {spoken(face)}: {inscription.sentence.text()}"
    on.pointerenter={if not event.touch { place.enter_by_mouse(tile) }}
    on.pointermove={if not event.touch { place.move_mouse(tile) }}
    on.pointerleave={if not event.touch { place.leave_by_mouse(tile) }}
    on.focus={place.enter_by_focus(tile)}
    on.blur={place.leave_if_focus_went()}
    on.pointerdown={@is_first_tap = event.touch and place.pointed != tile}
    on.pointercancel={@is_first_tap = false}
    on.click={press()}
    on.contextmenu.prevent={game.toggle(tile, :lie)}
  >
    if face.is_cracked { <Crack/> }
    if face.chalk_number is some(number) { <span class="chalk-number">"{number}"</span> }
    <span class="heading">
      <span class="label">{label}</span>
      if mark is some(verdict) {
        <Icon name={if verdict == :honest { icons.feather } else { icons.venetian_mask }}/>
        <span class="verdict">{verdict.name}</span>
      }
      if face.is_cracked {
        <Fissure edge="top" box="14 32" outline="M5 0h9L7 11l7 7L1 32l6-13-7-7Z"/>
      }
      <Plan grid={game.wall.carving.grid} speaker={tile} named={inscription.named}/>
    </span>
    <span class="sentence">
      <b><Prose words={inscription.sentence.subject}/></b>" {inscription.sentence.predicate}."
    </span>
  </button>
}

// Each fissure has a box of its own, which the styles put where there can be no words.
view Fissure(edge: Literal, box: Str, outline: Str) {
  <svg class="fissure {edge}" viewBox="0 0 {box}" preserveAspectRatio="none" aria-hidden="true">
    <path d={outline}/>
  </svg>
}

view Crack() {
  <span class="crack">
    <Fissure edge="left" box="8 40" outline="M0 4l8 9-4 8 4 9-3 10 .5-9.5L1 21l3-7-4-3Z"/>
    <Fissure edge="right" box="8 40" outline="M8 38 0 29l4-8-4-9L3 0l-.5 11.5L7 21l-3 7 4 3Z"/>
    <Fissure
      edge="bottom"
      box="90 10"
      outline="M0 10 15 0l14 5L43 0l15 5 13-4 19 5-19-2-13 5-15-5-14 6-13-5-6 5Z"
    />
  </span>
}
