// The wall, with its cornice and the names of its rows and columns.
import ../game
import ../rules/grid { column_letter }
import ./stone { Stone }

pub view Temple() {
  grid = game.wall.carving.grid

  <section
    class="temple"
    aria-label="The wall"
    style.--columns={grid.columns}
    style.--rows={grid.rows}
  >
    <div class="cornice"><h2>{game.choice.title()}</h2></div>
    <div class="masonry">
      <span></span>
      for column in 0..grid.columns {
        <span class="line-name" aria-hidden="true">{column_letter(column)}</span>
      }
      for tile, inscription in game.wall.carving.inscriptions key tile {
        if grid.column_of(tile) == 0 {
          <span class="line-name" aria-hidden="true">"{grid.row_of(tile) + 1}"</span>
        }
        <Stone tile={tile} inscription={inscription}/>
      }
    </div>
    <div class="plinth"></div>
  </section>
}
