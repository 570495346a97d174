import test_tabs { css, wait }
import ./steps { is_in_sight, open_practice, text }

with test_tabs

test "the keys run the clock, but not while someone is typing" {
  tab = open_practice()
  tab.press("s")
  expect text(tab, ".clock") == "Mon 08:01"
  tab.press("/")
  expect tab.is_focused("Search the trove")
  tab.press("p")
  wait(2s)
  expect text(tab, ".clock") == "Mon 08:01"
}

test "the keys balance the workers and retry" {
  tab = open_practice()
  tab.press("b")
  expect tab.count(css(".stage[data-tone=open] .worker")) == 6
  for _ in 0..4 { tab.press("s") }

  // The scans still have three workers, so both smudged ones have failed, as has the locked zip
  // file.
  expect text(tab, ".legend [data-tone=failed] dd") == "3"
  tab.press("r")
  expect text(tab, ".legend [data-tone=failed] dd") == "0"
}

test "the help opens and closes" {
  tab = open_practice()
  tab.click("How it works")
  expect tab.is_visible("You’re the data editor")
  expect text(tab, ".help li:nth-child(4)").starts_with("Skip a file that isn’t worth the wait")
  expect text(tab, ".help li:last-child").starts_with("Watch the deadlines.")
  tab.click("Back to the desk")
  expect not tab.is_visible("You’re the data editor")
}

test "the help opens at its top, even after it has been scrolled" {
  set_time_limit(120s)
  (width, height) = each((390, 800), (1366, 650))
  tab = open_practice()
  tab.resize(width, height)
  for is_by_key in [false, true] {
    if is_by_key { tab.press("?") } else { tab.click("How it works") }
    expect text(tab, ".help > h2") == "You’re the data editor" and is_in_sight(tab, ".help > h2")
    tab.scroll_by(css(".help"), 0.0, 2000.0)
    wait(1s)
    expect not is_in_sight(tab, ".help > h2")
    tab.click("Back to the desk")
    wait(1s)
  }

  tab.click("How it works")
  expect is_in_sight(tab, ".help > h2")
  tab.press("escape")
  expect tab.count(css("dialog")) == 0
}
