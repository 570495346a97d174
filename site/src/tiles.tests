import test_tabs { BrowserTab, css }
import ./steps { open_paused, text }

with test_tabs

fn picture(folder: Folder) -> Text { css("[data-folder={folder.name}] .tiles") }

// Clicks without moving the pointer, and returns the name of the document that opens, if any.
fn click_in_place(tab: BrowserTab) -> Text {
  tab.pointer_down()
  tab.pointer_up()
  close_document(tab)
}

fn close_document(tab: BrowserTab) -> Text {
  name = text(tab, "dialog h2")
  if not name.is_empty() { tab.press("escape") }
  name
}

test "on a fine screen, a click at a tile's very edge opens that tile" {
  set_time_limit(120s)
  tab = open_paused()
  tab.resize(1440, 900, pixel_ratio: 2.0)
  for (x, y, name) in [(5.02, 5.5, "scan-2015-752.tif"), (5.5, 7.02, "scan-2024-388.tif")] {
    tab.point_at(picture(:lisbon_files), x, y)
    expect text(tab, ".caption b") == name
    expect click_in_place(tab) == name
  }
}
