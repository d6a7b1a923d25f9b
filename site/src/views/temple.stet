// The wall, with its cornice and the names of its rows and columns.
import ../game
import ../rules/grid { Tile, column_letter }
import ../rules/narration { how_they_stand, whom_it_names }
import ../showing
import ./stone { Stone }
import ./winged_sun { WingedSun }

pub view Temple() {
  grid = game.wall.carving.grid

  <section
    class="temple"
    aria-label="The wall"
    style.--columns={grid.columns}
    style.--rows={grid.rows}
  >
    if game.is_solved { <WingedSun/> }
    <div class="cornice" class.crowned={game.is_solved}><h2>{game.choice.title()}</h2></div>
    <div id="masonry" class="masonry">
      <span></span>
      for column in 0..grid.columns {
        <span class="line-name" aria-hidden="true">{column_letter(column)}</span>
      }
      for tile, inscription in game.wall.carving.inscriptions key tile {
        if grid.column_of(tile) == 0 {
          <span class="line-name" aria-hidden="true">"{grid.row_of(tile) + 1}"</span>
        }
        <Stone tile={tile} inscription={inscription} face={showing.faces[tile]}/>
      }
    </div>
    <Plinth/>
  </section>
}

view Plinth() {
  carving = game.wall.carving

  <p class="plinth">
    if showing.speaker is some(tile) {
      <b>{whom_it_names(carving, tile)}</b>
      <span>
        {how_they_stand(carving.inscriptions[tile].named, showing.faces.map(face => face.mark))}
      </span>
    } else if game.is_solved {
      <b>"{game.choice.title()} is solved."</b>
    } else {
      <b>"{game.board.marks.count(mark => mark is not none)} of {carving.size()} tiles marked"</b>
      <span class="for-mouse">
        "Hover to see what a tile means. Click for honest, again for a lie."
      </span>
      <span class="for-touch">"Tap a tile to see what it means. Tap again to mark it."</span>
    }
  </p>
}
