import test_tabs { css, wait }
import ./steps { open_practice, text }

with test_tabs

test "the keys run the clock, but not while someone is typing" {
  tab = open_practice()
  tab.press("s")
  expect text(tab, ".clock") == "Mon 08:01"
  tab.press("/")
  expect tab.is_focused("Search the trove")
  tab.press("p")
  wait(2s)
  expect text(tab, ".clock") == "Mon 08:01"
}

test "the keys balance the workers and retry" {
  tab = open_practice()
  tab.press("b")
  expect tab.count(css(".stage[data-tone=open] .worker")) == 6
  for _ in 0..4 { tab.press("s") }

  // The scans still have three workers, so both smudged ones have failed, as has the locked zip
  // file.
  expect text(tab, ".legend [data-tone=failed] dd") == "3"
  tab.press("r")
  expect text(tab, ".legend [data-tone=failed] dd") == "0"
}

test "the help opens and closes" {
  tab = open_practice()
  tab.click("How it works")
  expect tab.is_visible("You’re the data editor")
  expect text(tab, ".help li:nth-child(4)").starts_with("Skip a file that isn’t worth the wait")
  expect text(tab, ".help li:last-child").starts_with("Watch the deadlines.")
  tab.click("Back to the desk")
  expect not tab.is_visible("You’re the data editor")
}
