import test_tabs { BrowserTab, css, wait }
import ./steps { open_paused, open_practice, run_out, step, text }

with test_tabs

fn team(tab: BrowserTab, tone: Str) -> Text { text(tab, ".stage[data-tone={tone}] .worker") }

test "each stage shows its queue, its time and who is idle" {
  tab = open_practice()

  // The stages have 22, 8, 2 and 8 minutes of work, and three workers each. But the contract
  // alone takes 4 to read and 2 to translate, and a mailbox takes 8 to open and then 1 to index.
  expect tab.texts(css(".work")) == [
    "4 waiting, ~8 min left",
    "3 waiting, ~4 min left",
    "0 waiting, ~2 min left",
    "1 waiting, ~3 min left",
  ]
  expect text(tab, ".finish") == "At least 9 min to go, which is Mon 08:09."
  expect text(tab, ".current") == "voss.mbox | contrato.tif | Idle | budget.xlsx"
  expect text(tab, ".worker.idle") == "Gus | Hal | Ida | Kit | Lu"
}

test "a worker who's dragged to another stage works there" {
  tab = open_practice()
  tab.drag(css(".team li", text: "Lu"), css(".team li", text: "Bo"))
  expect team(tab, "index") == "Jo | Kit" and team(tab, "open").contains("Lu")
  step(tab, 8)
  expect text(tab, "[data-folder=panama_mail] .counts") == "0 of 2 searchable"
}

test "with nobody on a stage the clock stops and says why, until the workers are balanced" {
  tab = open_practice()
  for _ in 0..9 { tab.click("Add a worker to Open") }
  expect tab.is_disabled("Add a worker to Open")
  run_out(tab)
  expect text(tab, ".finish").starts_with("This won’t finish until someone is on")
  expect text(tab, ".clock, .share") == "Mon 08:09 | 0%"
  tab.click("Balance workers")
  wait(5s)
  expect text(tab, ".finish, .share") == "76% | Nothing is waiting."
}

test "the finish is set by the slowest stage, counting the expected work" {
  tab = open_practice()
  step(tab, 9)
  for _ in 0..2 { tab.click("Add a worker to Open") }

  // Indexing has three known documents and five expected ones, and still has its three workers.
  expect text(tab, ".finish") == "About 3 min to go, which is Mon 08:12."
  expect text(tab, ".badge.warning") == "Slowest"
  expect text(tab, ".stage[data-tone=index] .badge") == "Slowest"
}

test "a retry of one file takes as long as it says, since workers can't share a file" {
  tab = open_practice()
  run_out(tab)
  tab.click("Pause")
  tab.click(css("[role=tab]:nth-child(2)"))
  tab.click("Retry private.zip")

  // Its second try at opening takes 6 minutes, and indexing takes 1.
  expect text(tab, ".finish") == "About 7 min to go, which is Mon 08:21."
  expect text(tab, ".stage[data-tone=open] .work") == "1 waiting, ~6 min left"
  for _ in 0..2 { tab.click("Add a worker to Open") }
  expect text(tab, ".stage[data-tone=open] .work") == "1 waiting, ~6 min left"
  run_out(tab)
  expect text(tab, ".clock, .finish") == "Mon 08:21 | Nothing is waiting."
}

test "a mailbox from Panama is expected to need translating, though the chairman's didn't" {
  tab = open_practice()
  step(tab, 9)
  expect text(tab, ".stage[data-tone=translate] .work") == "0 waiting, ~1 min left"
  expect text(tab, ".caveat").starts_with("Unopened files probably hold 5 more,")
}

test "the first trove opens with twelve hours of translating to do" {
  tab = open_paused()
  expect text(tab, ".stage[data-tone=translate] .work") == "43 waiting, ~12 h 12 min left"
  expect text(tab, ".finish") == "About 18 h 42 min to go, which is Tue 04:52."
  expect text(tab, ".caveat").starts_with("Unopened files probably hold 1,687 more,")
}

test "every name has room inside its circle" {
  set_time_limit(120s)
  tab = open_paused()
  (circles, names) = (tab.bounding_boxes(css(".worker")), tab.bounding_boxes(css(".worker span")))
  expect names.size == 12

  // On each side there are 2 pixels of border, and at least 4 of space.
  for at, name in names { expect circles[at].width - name.width >= 12.0 }
}
