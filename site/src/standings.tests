import test_tabs { css }
import ./steps { open_paused, open_practice, run_out, standing, step, text }

with test_tabs

test "the first trove opens with only Katrin on course" {
  tab = open_paused()
  expect tab.texts(css(".standings li")) == [
    "Inês Mon 23:30 Running late",
    "Moussa Mon 17:00 Running late",
    "Katrin Mon 22:30 On course",
    "Lucía Mon 19:00 Running late",
    "Tom Tue 01:00 Running late",
  ]
  expect text(tab, ".saved .standing") == text(tab, ".standings .standing")
  for _ in 0..9 { tab.click("Add a worker to Index") }
  expect tab.texts(css(".standings .standing")) == ["Running late"; 5]
}

test "the practice trove has its own deadlines, and your own searches have none" {
  tab = open_practice()
  tab.type("Search the trove", "fuel")
  tab.click("Save")
  tab.click("Saved searches")
  expect text(tab, ".saved .due") == "Mon 08:10 | Mon 08:05 | Mon 08:12 | Mon 08:20 | Mon 08:30"
  expect tab.count(css(".saved li:first-child .due")) == 0
  expect standing(tab, "Inês") == "Too soon to tell" and standing(tab, "Moussa") == "On course"
  step(tab, 4)
  expect standing(tab, "Moussa") == "On course"
  step(tab, 1)
  expect standing(tab, "Moussa") == "Deadline met"
}

fn expect_all_in_sight(tab: test_tabs.BrowserTab) {
  for place in 1..=5 {
    for part in ["b", ".due", ".standing"] {
      box = tab.bounding_box(css(".standings li:nth-child({place}) {part}"))
      expect 0.0 <= box.x <= 1440.0 - box.width and 0.0 <= box.y <= 900.0 - box.height
    }
  }
}

test "all five are in sight at 1440×900, with searches of your own, results or the ending" {
  set_time_limit(120s)
  tab = open_practice()
  tab.resize(1440, 900)
  expect_all_in_sight(tab)
  for query in ["fuel", "wages", "paint"] {
    tab.type("Search the trove", query)
    tab.click("Save")
  }

  expect_all_in_sight(tab)
  tab.click("Saved searches")
  run_out(tab)
  expect_all_in_sight(tab)
}
