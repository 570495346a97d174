import test_tabs { BrowserTab, css, wait }
import ./steps { card, open_paused, open_practice, run_out, standing, step, text }

with test_tabs

test "with no steering, only Katrin meets her deadline, and the filings are the same at any speed" {
  set_time_limit(300s)
  tab = open_paused()
  tab.click(each("16×", "4×", "1×"))
  wait(600s)
  expect text(tab, ".ending .met") == "1 of 5 deadlines was met."
  expect tab.texts(css(".standings .standing"))
    == ["Deadline missed", "Deadline missed", "Deadline met", "Deadline missed", "Deadline missed"]
  expect tab.texts(css(".filed")) == [
    "Filed: 10 hits. 140 known documents remain unread in these folders, and 63 elsewhere.",
    "Filed: No hits. 484 known documents remain unread in these folders, and 549 elsewhere.",
    "Filed: 7 hits. 4 known documents remain unread in these folders, and 242 elsewhere.",
    "Filed: No hits. 26 known documents remain unread in these folders, and 648 elsewhere.",
    "Filed: No hits. 143 known documents remain unread.",
  ]
  expect ["Inês", "Moussa", "Katrin"].map(name => card(tab, name, ".since span"))
    == ["2 hits have turned up since.", "5 hits have turned up since.", ""]
  expect ["Inês", "Moussa", "Katrin"].map(name => card(tab, name, ".found strong"))
    == ["12 hits", "5 hits", "7 hits"]

  // Inês's list leaves out the ten that she had.
  tab.click("List them for Inês")
  expect text(tab, ".later .link") == "scan-2024-324.tif | scan-2012-497.tif"

  // The practice trove has no documents with those ids.
  tab.click("Start over")
  tab.click("With a tiny practice trove")
  expect tab.count(css(".filing")) == 0 and tab.count(css(".saved .ready")) == 5
}

test "a reporter with nothing to wait for still files at the deadline, and not before" {
  tab = open_practice()
  step(tab, 4)
  expect tab.count(css(".filed")) == 0
  step(tab, 5)
  expect card(tab, "Moussa", ".standing") == "Deadline met"
  expect text(tab, ".filed")
    == "Filed: No hits. 0 known documents remain unread in these folders, and 7 elsewhere."
}

// Leaves Lucía's search open.
fn retry_for_lucia(minute: Int) -> BrowserTab {
  tab = open_practice()
  step(tab, minute)
  tab.click("“Nightjar”")
  tab.click("Retry these")
  tab
}

test "a retry after 13 minutes gets Lucía her hit at the last minute" {
  tab = retry_for_lucia(13)
  expect text(tab, ".results .ready") == "Ready in about 7 min, at Mon 08:20."
  expect standing(tab, "Lucía") == "On course"
  expect text(tab, ".legend [data-tone=failed] dd, .legend [data-tone=open] dd") == "1 | 2"
  tab.click("Saved searches")
  run_out(tab)
  expect card(tab, "Lucía", ".standing") == "Deadline met"
  expect card(tab, "Lucía", ".filed b") == "Filed: 1 hit." and tab.count(css(".since")) == 0
}

test "a minute later she misses her deadline, and the hit turns up afterward" {
  tab = retry_for_lucia(14)
  expect text(tab, ".results .ready") == "Ready in about 7 min, at Mon 08:21."
  expect standing(tab, "Lucía") == "Running late"
  tab.click("Saved searches")

  // The retry has reopened the Finance drive, which Inês searches too.
  expect card(tab, "Inês", ".ready").starts_with("Ready in about 7 min")
  expect card(tab, "Inês", ".standing") == "Deadline met"
  run_out(tab)
  expect ["Inês", "Lucía"].map(name => card(tab, name, ".standing"))
    == ["Deadline met", "Deadline missed"]
  expect card(tab, "Lucía", ".filed")
    == "Filed: No hits. 2 known documents remain unread in these folders, and 2 elsewhere."
  expect text(tab, ".ending .met") == "4 of 5 deadlines were met."
  expect card(tab, "Lucía", ".found strong") == "1 hit"
  expect text(tab, ".since span") == "1 hit has turned up since." and text(tab, ".later") == ""
  tab.click("List them for Lucía")
  expect text(tab, ".later .link") == "memo.pdf"
  tab.click("memo.pdf")
  expect text(tab, ".document h2") == "memo.pdf"
}

test "Start over and a reload each clear the filings" {
  tab = open_practice()
  run_out(tab)
  expect tab.count(css(".filed")) == 3
  if each(false, true) {
    tab.reload()
  } else {
    tab.click("Start over")
    tab.click("With a tiny practice trove")
  }

  expect tab.count(css(".filed")) == 0 and not text(tab, ".standing").contains("Deadline")
}
