// How the page tests find a document's tile, and click it.
import test_tabs { BrowserTab, css }
import ./folders { Folder }
import ./helpers { names }
import ./pile { Pile }
import ./steps { click_in_place, text }

// The target for a folder's picture, in which a tile is one unit wide.
pub fn picture(folder: Folder) -> Text { css("[data-folder={folder.name}] .tiles") }

// How many tiles wide and high the picture is.
pub fn picture_size(tab: BrowserTab, folder: Folder) -> (Int, Int) {
  view_box = tab.attribute(picture(folder), "viewBox") else panic("a picture has one")
  numbers = view_box.words().list().filter_map(it => it.to_int())
  (numbers[2], numbers[3])
}

// A document's tile, by its place in its folder's picture.
pub data Tile { name: Text, folder: Folder, position: Int }

// `pile` has to have found the same files in that folder as the page has.
pub fn tile_in(pile: Pile, folder: Folder, name: Str) -> Tile {
  position = names(pile, pile.known_in([folder])).find(name) else panic("no such tile")
  Tile { name, folder, position }
}

// Points at the tile, and returns the status in its caption.
pub fn Tile.caption(self, tab: BrowserTab) -> Text {
  (columns, _) = picture_size(tab, @folder)
  tab.point_at(picture(@folder), F64(@position % columns) + 0.5, F64(@position / columns) + 0.5)
  expect text(tab, ".caption b") == @name
  text(tab, ".caption span")
}

pub fn Tile.open(self, tab: BrowserTab) {
  _ = @caption(tab)
  click_in_place(tab)
}

// Presses a button in the document's dialog.
pub fn Tile.press(self, tab: BrowserTab, button: Str) {
  @open(tab)
  tab.click(button)
  tab.click("Close the document")
}

// The labels of the buttons that act on the document.
pub fn Tile.buttons(self, tab: BrowserTab) -> Text {
  @open(tab)
  labels = text(tab, "dialog.document p button")
  tab.click("Close the document")
  labels
}
