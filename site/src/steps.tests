// Steps that the page tests share.
import test_tabs { BrowserTab, css, open_tab, role, wait }

// The practice trove, paused at its first minute. practice.stet has a map of it.
pub fn open_practice() -> BrowserTab {
  tab = open_tab("/")
  tab.click("Start over")
  tab.click("With a tiny practice trove")
  tab
}

// The first trove, paused at Mon 10:10.
pub fn open_paused() -> BrowserTab {
  tab = open_tab("/")
  tab.click("Pause")
  tab
}

// Types a new search of one folder.
pub fn search_in(tab: BrowserTab, query: Str, folder: Str) {
  tab.press_in("Search the trove", "escape")
  tab.type("Search the trove", query)
  add_folder(tab, folder)
}

// Adds a folder to the search that's open.
pub fn add_folder(tab: BrowserTab, folder: Str) {
  tab.type("Folders to search", folder)
  tab.click(role(:option, folder))
}

// Clicks whatever is under the pointer, without moving it.
pub fn click_in_place(tab: BrowserTab) {
  tab.pointer_down()
  tab.pointer_up()
}

pub fn step(tab: BrowserTab, minutes: Int) {
  for _ in 0..minutes { tab.click("Step one minute") }
}

// Runs the practice trove until nobody has anything to do.
pub fn run_out(tab: BrowserTab) {
  tab.click("16×")
  wait(5s)
}

// The rows of the table that shows, each with its cells joined by commas.
pub fn rows(tab: BrowserTab) -> List<Text> {
  cells = tab.texts(css("tbody td"))
  cells.chunks(tab.count(css("thead th"))).map(row => row.join(", "))
}

pub fn text(tab: BrowserTab, selector: Str) -> Text { tab.texts(css(selector)).join(" | ") }

// Part of a reporter's card, or with no part all of it.
pub fn card(tab: BrowserTab, reporter: Str, part: Str = "") -> Text {
  text(tab, ".saved > li:nth-child({place_of(tab, ".saved .owner", reporter)}) {part}")
}

// How a reporter stands, in the row of deadlines.
pub fn standing(tab: BrowserTab, reporter: Str) -> Text {
  text(tab, ".standings li:nth-child({place_of(tab, ".standings li", reporter)}) .standing")
}

// Which of these elements begins with the reporter's name, counting from 1 as CSS does.
fn place_of(tab: BrowserTab, selector: Str, reporter: Str) -> Int {
  at = tab.texts(css(selector)).find_where(it => it.starts_with(reporter))
  (at else panic("no such reporter")) + 1
}

// The share of a bar that one of its parts is given.
pub fn weight(tab: BrowserTab, selector: Str) -> Int? {
  (_, amount) = (try tab.attribute(css(selector), "style")).cut(':')
  (try amount).replace(";", "").trim().to_int()
}

// Whether a part of the one open dialog is scrolled into its view.
pub fn is_in_sight(tab: BrowserTab, selector: Str) -> Bool {
  (box, dialog) = (tab.bounding_box(css(selector)), tab.bounding_box(css("dialog")))
  0.0 <= dialog.y <= box.y <= dialog.y + dialog.height - box.height
}
