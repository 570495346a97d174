import json
import test_tabs { BrowserTab, css, open_tab, wait }
import ./steps { add_folder, click_in_place, open_practice, run_out, step, text }

with test_tabs

test "the reporters' searches follow the work, with their hits and blind spots" {
  tab = open_practice()
  step(tab, 4)
  expect text(tab, ".saved .found strong") == "1 hit | No hits | No hits | No hits | No hits"
  run_out(tab)
  expect text(tab, ".saved .found strong") == "2 hits | No hits | 2 hits | No hits | No hits"
  expect tab.texts(css(".saved .blind-spot")) == [
    "3 known documents remain unread in these folders, and 0 elsewhere. 1 unopened file may hold more.",
    "0 known documents remain unread in these folders, and 3 elsewhere.",
    "0 known documents remain unread in these folders, and 3 elsewhere.",
    "1 known document remains unread in these folders, and 2 elsewhere. 1 unopened file may hold more.",
    "3 known documents remain unread. 1 unopened file may hold more.",
  ]
}

test "hits are new until their search has been opened, and new again in another run" {
  tab = open_practice()
  step(tab, 4)
  tab.click("“Halcyon”")
  expect tab.is_disabled("Saved")
  tab.click("Saved searches")
  expect text(tab, ".saved mark") == ""
  run_out(tab)
  expect text(tab, ".saved mark") == "1 new | 2 new"
  tab.click("Start over")
  tab.click("With a tiny practice trove")
  run_out(tab)
  expect text(tab, ".saved mark") == "2 new | 2 new"
}

test "promoting a search's folders passes over complete ones, and demotes none" {
  tab = open_practice()
  step(tab, 8)
  for _ in 0..2 { tab.click("Promote Chairman’s mail") }
  tab.click("“Nightjar”")
  tab.click("Promote folders")
  expect text(tab, "[data-priority=high] h3") == "Panama mail"
  expect tab.is_disabled("Promote folders")
  tab.click("Saved searches")
  expect text(tab, ".level") == "Urgent | High"
  tab.click("“consulting fee”")
  expect tab.is_disabled("Promote folders")
}

test "a search is saved once, outlasts a reload, and can be removed and brought back" {
  tab = open_tab("/")
  tab.type("Search the trove", "rust Boreal")
  tab.click("Save")
  tab.type("Search the trove", "boreal, RUST")
  expect tab.is_disabled("Saved")
  tab.reload()
  expect text(tab, ".saved h3").starts_with("“rust Boreal” | “Halcyon”")
  tab.click("Remove rust Boreal")
  expect tab.count(css(".saved li")) == 5
  tab.click("Undo")
  expect tab.count(css(".saved li")) == 6
}

test "two tabs keep each other's saved searches" {
  (first, second) = (open_practice(), open_practice())
  first.type("Search the trove", "fuel")
  second.type("Search the trove", "paint")
  first.click("Save")
  second.click("Save")
  first.click("Saved searches")
  expect text(first, ".saved h3").starts_with("“paint” | “fuel” | “Halcyon”")
}

fn save_each(tab: BrowserTab, queries: [Str]) {
  for query in queries {
    tab.type("Search the trove", query)
    tab.click("Save")
    tab.click("Saved searches")
  }
}

fn own_searches(tab: BrowserTab) -> List<Text> { tab.texts(css(".saved li:has(.remove) h3")) }

test "a double click on a bin removes just that search" {
  tab = open_practice()
  save_each(tab, ["fuel", "wages", "paint"])
  tab.double_click("Remove paint")
  expect own_searches(tab) == ["“wages”", "“fuel”"]
}

test "for half a second after a removal, every bin ignores even a key" {
  tab = open_practice()
  save_each(tab, ["fuel", "wages", "paint"])
  tab.press_in("Remove paint", "enter")
  wait(200ms)
  tab.press_in("Remove wages", "enter")
  expect own_searches(tab) == ["“wages”", "“fuel”"]
  wait(1s)
  tab.press_in("Remove wages", "enter")
  expect own_searches(tab) == ["“fuel”"]
}

// Unlike `double_click`, this presses whatever has come to be under the pointer the second time.
fn click_twice_in_one_place(tab: BrowserTab, target: Str) {
  tab.point_at(target, 5.0, 5.0)
  for _ in 0..2 {
    click_in_place(tab)
    wait(200ms)
  }
}

test "however a bin is pressed twice, no other search goes, and one Undo brings all back" {
  set_time_limit(120s)
  queries = ["fuel", "wages", "paint"]
  tab = open_practice()
  save_each(tab, queries)
  for query in queries {
    for way in ["pointer", "enter", "space"] {
      before = own_searches(tab)
      if way == "pointer" {
        click_twice_in_one_place(tab, "Remove {query}")
      } else {
        tab.press_in("Remove {query}", way)
        wait(1s)
        tab.press(way)
      }

      // Under the last of the editor's own cards is a reporter's, which a click opens.
      tab.press_in("Search the trove", "escape")
      expect own_searches(tab) == before.filter(title => title != "“{query}”")
      tab.click("Undo")
      wait(1s)
      expect own_searches(tab) == before
    }
  }
}

fn is_on_screen(tab: BrowserTab, target: Str, width: Int, height: Int) -> Bool {
  box = tab.bounding_box(target)
  0.0 <= box.x <= F64(width) - box.width and 0.0 <= box.y <= F64(height) - box.height
}

test "Undo can be reached on a phone, after removing a search for a file's hash" {
  set_time_limit(120s)
  tab = open_practice()
  tab.resize(360, 740)
  save_each(tab, ["9f86d081884c7d65".repeat(4)])
  tab.click(css(".remove"))
  wait(1s)
  expect is_on_screen(tab, "Undo", 360, 740)
}

test "no query pushes Undo off the screen, however wide or long it is" {
  set_time_limit(120s)
  tab = open_practice()
  for (width, height) in [(320, 480), (1280, 800)] {
    tab.resize(width, height)
    for query in ["x", "W".repeat(30), "W".repeat(200), "The inspector found rust. ".repeat(100)] {
      tab.paste("Search the trove", query)
      tab.click("Save")
      tab.press_in("Search the trove", "escape")
      tab.press_in(css(".remove"), "enter")
      wait(1s)
      expect is_on_screen(tab, "Undo", width, height)

      // A toast stays for as long as the pointer is on it.
      tab.hover(css("h1"))
      wait(15s)
    }
  }
}

fn titles(queries: [Str]) -> List<Text> { queries.map(query => "“{query}”") }

// The bins ignore presses for a moment after each removal.
fn remove(tab: BrowserTab, query: Str) {
  tab.click("Remove {query}")
  wait(600ms)
}

test "Undo puts a search back with as many below it as before" {
  tab = open_practice()
  save_each(tab, ["fuel", "wages", "paint"])
  remove(tab, "wages")
  tab.click("Undo")
  expect own_searches(tab) == titles(["paint", "wages", "fuel"])
  remove(tab, "fuel")
  save_each(tab, ["rust"])
  tab.click("Undo")
  expect own_searches(tab) == titles(["rust", "paint", "wages", "fuel"])
}

// Fills the browser's storage as another tab, or an earlier version of the page, would have.
fn store(tab: BrowserTab, searches: List<Search>) {
  tab.store(:local, "searches", json.encode(searches))
}

test "searches that have come to mean the same keep their own cards" {
  queries = ["fee €", "fee", "480,000", "480000"]
  tab = open_practice()
  store(tab, queries.map(query => Search { query }))
  expect own_searches(tab) == titles(queries)
  for query in queries {
    remove(tab, query)
    expect own_searches(tab) == titles(queries.filter(other => other != query))
    tab.click("Undo")
    expect own_searches(tab) == titles(queries)
  }

  tab.type("Search the trove", "480.000")
  expect tab.is_disabled("Saved")
}

test "a bin spares the same text in other folders, and Undo goes on top if too few are left" {
  tab = open_practice()
  (in_legal, wordless) = (Search { query: "fee", folders: [:legal] }, Search { query: "€" })
  scopes = ".saved li:has(.remove) header small"
  store(tab, [Search { query: "fee" }, in_legal, Search { query: "fuel" }, wordless])
  tab.click(css(".saved li:first-child .remove"))
  expect text(tab, scopes) == "1 folder | all folders"
  store(tab, [in_legal, wordless])
  tab.click("Undo")
  expect own_searches(tab) == titles(["fee", "fee"])
  expect text(tab, scopes) == "all folders | 1 folder"
}

test "Undo adds nothing if the search was saved again, with its folders in any order" {
  tab = open_practice()
  store(tab, [Search { query: "fee", folders: [:legal, :fleet] }])
  remove(tab, "fee")
  tab.type("Search the trove", "fee")
  for title in ["Fleet drive", "Legal drive"] { add_folder(tab, title) }

  tab.click("Save")
  tab.click("Saved searches")
  tab.click("Undo")
  expect own_searches(tab) == titles(["fee"])
}
