import test_tabs { css }
import ./steps { card, open_paused, open_practice, search_in, step, text }

test "every search says when it will be ready, after its blind spot" with test_tabs {
  tab = open_paused()
  expect tab.texts(css(".saved .blind-spot + .ready")) == [
    "Ready in about 18 h 42 min, at Tue 04:52. 3 failed, and 3 can be retried.",
    "Ready in about 18 h 37 min, at Tue 04:47.",
    "Ready in about 11 h 49 min, at Mon 21:59. 2 failed, and 2 can be retried.",
    "Ready in about 18 h 42 min, at Tue 04:52. 1 failed, and 1 can be retried.",
    "Ready in about 18 h 42 min, at Tue 04:52. 5 failed, and 5 can be retried.",
  ]
  search_in(tab, "rust", "Chairman’s mail")
  expect text(tab, ".results .ready") == "Ready now. 2 failed, and 2 can be retried."
  search_in(tab, "rust", "Lisbon file room")
  expect text(tab, ".results .ready")
    == "Ready in about 3 h 41 min, at Mon 13:51. 2 failed, and 2 can be retried."
  tab.click("Save")
  tab.click("Saved searches")
  expect text(tab, ".saved li:first-child .ready")
    == "Ready in about 3 h 41 min, at Mon 13:51. 2 failed, and 2 can be retried."
}

test "with everyone on Index, a search names the first stage that it needs" with test_tabs {
  tab = open_paused()
  for _ in 0..9 { tab.click("Add a worker to Index") }
  expect tab.texts(css(".saved .ready"))
      .map(it => it.starts_with("Not ready until someone is on “Open”."))
    == [true; 5]
  search_in(tab, "rust", "Lisbon file room")
  expect text(tab, ".results .ready")
    == "Not ready until someone is on “Read scans”. 2 failed, and 2 can be retried."
  search_in(tab, "rust", "Chairman’s mail")
  expect text(tab, ".results .ready") == "Ready now. 2 failed, and 2 can be retried."
}

test "a ready time is an “at least” until there's something to compare with" with test_tabs {
  tab = open_practice()
  expect card(tab, "Inês", ".ready") == "Ready in at least 7 min, at Mon 08:07."
  expect card(tab, "Moussa", ".ready") == "Ready now."
  step(tab, 9)
  expect card(tab, "Katrin", ".ready") == "Ready in about 1 min, at Mon 08:10."
  expect card(tab, "Lucía", ".ready")
    == "Ready in about 3 min, at Mon 08:12. 1 failed, and 1 can be retried."
}
