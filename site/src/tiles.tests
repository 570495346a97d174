import random
import test_tabs { BrowserTab, css }
import ./helpers { names, opening_pile }
import ./steps { click_in_place, open_paused, open_practice, text }
import ./tile_steps { picture }

with test_tabs

// Returns the name of the document that was open, which is empty if none was.
fn close_document(tab: BrowserTab) -> Text {
  name = text(tab, "dialog h2")
  if not name.is_empty() { tab.press("escape") }
  name
}

test "on a fine screen, a click at a tile's very edge opens that tile" {
  set_time_limit(120s)
  tab = open_paused()
  tab.resize(1440, 900, pixel_ratio: 2.0)
  for (x, y, name) in [(5.02, 5.5, "scan-2015-752.tif"), (5.5, 7.02, "scan-2024-388.tif")] {
    tab.point_at(picture(:lisbon_files), x, y)
    expect text(tab, ".caption b") == name
    click_in_place(tab)
    expect close_document(tab) == name
  }
}

// A point in a picture, and the name of the document whose tile is there. That's empty for a dot or
// a gap.
data Spot { x: F64, y: F64, name: Text }

// Draws points in the Lisbon file room's picture, most of them just inside a tile's edge.
fn spots(seed: Int, count: Int) -> List<Spot> {
  pile = opening_pile()
  (known, insets) = (names(pile, pile.known_in([:lisbon_files])), [0.02, 0.5, 0.98])
  var rng = random.new(seed), drawn = List<Spot>()
  for _ in 0..count {
    (column, row) = (rng.below(28), rng.below(14))
    drawn.push(Spot {
      x: F64(column) + insets[rng.below(3)],
      y: F64(row) + insets[rng.below(3)],
      name: known.get(row * 28 + column) else "",
    })
  }

  drawn
}

test "on any screen, a click opens the document that's highlighted, and nothing if none is" {
  set_time_limit(180s)
  (width, scale) = each((1440, 2.0), (1111, 1.25), (390, 3.0))
  tab = open_paused()
  tab.resize(width, 900, pixel_ratio: scale)
  for spot in spots(width, 12) {
    tab.point_at(picture(:lisbon_files), spot.x, spot.y)
    expect text(tab, ".caption b") == spot.name
    expect tab.count(css(".tiles .cursor")) == if spot.name.is_empty() { 0 } else { 1 }
    click_in_place(tab)
    expect close_document(tab) == spot.name
  }
}

test "a tap opens the tile under the finger, and nothing if there's none" {
  set_time_limit(180s)
  tab = open_paused()
  tab.resize(390, 800, pixel_ratio: 3.0)
  for spot in spots(1, 16) {
    tab.finger_down(picture(:lisbon_files), spot.x, spot.y)
    tab.finger_up()
    expect close_document(tab) == spot.name
    expect tab.count(css(".caption")) == 0
  }
}

test "a click follows the highlight when new files move the tiles along" {
  tab = open_practice()
  tab.point_at(picture(:finance), 2.5, 0.5)
  expect text(tab, ".caption b") == "private.zip"
  for _ in 0..3 { tab.press("s") }
  expect text(tab, ".caption b") == "ledger.xlsx"
  click_in_place(tab)
  expect close_document(tab) == "ledger.xlsx"
}

test "once its dialog has closed, a tile can be opened again without moving the pointer" {
  tab = open_practice()
  tab.point_at(picture(:lisbon_files), 1.5, 0.5)
  for _ in 0..2 {
    expect test_tabs.becomes_true(1s, () => text(tab, ".caption b") == "fax.tif")
    click_in_place(tab)
    expect close_document(tab) == "fax.tif"
  }
}
