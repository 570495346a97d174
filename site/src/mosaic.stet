// Lays a folder out as a grid with one tile for each document, row by row. A tile is one unit wide.

pub data Grid { columns: Int, rows: Int }

// The grid is twice as wide as it's tall. It has `usual_rows` so that folders can be compared by
// eye, and more only if the tiles wouldn't fit.
pub fn grid_for(tiles: Int, usual_rows: Int) -> Grid {
  claim result.columns * result.rows >= tiles and result.columns > 0

  var rows = max(usual_rows, 1)
  while 2 * rows * rows < tiles { rows += 1 }
  Grid { columns: 2 * rows, rows }
}

// The position of the tile under a point, which is given as fractions of the grid's size.
pub fn Grid.position_at(self, across: F64, down: F64) -> Int {
  column = (across * F64(@columns)).floor().to_int_clamped(0, @columns - 1)
  row = (down * F64(@rows)).floor().to_int_clamped(0, @rows - 1)
  row * @columns + column
}

// An SVG path with an empty stroke at the tile's center, which a line cap turns into a square.
pub fn Grid.tile(self, position: Int) -> Text {
  "M{position % @columns}.5 {position / @columns}.5h0"
}

// One path for all the tiles of each tone, since thousands of elements would be slow to redraw.
pub fn Grid.paths(self, tones: [Text]) -> Map<Text, Text> {
  var paths = Map<Text, Text>()
  for position, tone in tones { paths.get_or_insert(tone, "").add(@tile(position)) }
  paths
}

expect grid_for(8, 2) == Grid { columns: 4, rows: 2 } and grid_for(9, 2).rows == 3
expect grid_for(8, 2).position_at(0.3, 0.9) == 5 and grid_for(8, 2).position_at(1.0, 1.0) == 7
expect grid_for(2, 1).paths(["a", "b", "a"]).get("a") == "M0.5 0.5h0M0.5 1.5h0"
