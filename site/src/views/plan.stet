// A thumbnail of the wall, in which the tiles that one statement names are filled in.
import ../rules/grid { Grid, Tile }

const pitch = 10

pub view Plan(grid: Grid, speaker: Tile, named: [Tile]) {
  <svg class="plan" viewBox="0 0 {grid.columns * pitch} {grid.rows * pitch}" aria-hidden="true">
    for tile in 0..grid.size() {
      // The speaker is the round one.
      <rect
        class.filled={named.has(Size(tile))}
        x={grid.column_of(tile) * pitch}
        y={grid.row_of(tile) * pitch}
        width="8"
        height="8"
        rx={if tile == speaker { 4 } else { 1 }}
      />
    }
  </svg>
}
