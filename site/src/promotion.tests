import test_tabs { css }
import ./crew { Worker }
import ./deadlines
import ./folders { Priority }
import ./forecast
import ./practice
import ./steps { card, open_paused, standing, text }
import ./trove { Stage }

test "a price gives the time if there is one, and names everyone who would pay" {
  expect Price { ready: :at_least(5, skipped: 0), newly_late: [] }.sentences(2)
    == "It would be ready at Mon 08:07 or later. Nobody would start running late."
  expect Price { ready: :unstaffed(:scan), newly_late: ["Inês", "Katrin", "Tom"] }.sentences(2)
    == "Inês, Katrin and Tom would start running late."
}

fn ready_in(run: Shift, scope: [Folder]) -> Readiness {
  readiness.of(run.pile, run.workers, forecast.of(run.pile), scope)
}

fn late_names(run: Shift) -> List<Text> {
  run.deadlines
    .filter(it => run.minute < it.due)
    .filter(
      it => ready_in(run, it.reporter.search.scope()).wait().map(wait => run.minute + wait > it.due)
        else true
    )
    .map(it => copy it.reporter.name)
}

test "a price is what pressing then gives, and the search never loses by it" (
  priorities: [Priority; 5],
  extra_workers: [Stage?; 3],
  is_searched: [Bool; 5],
  minutes: u8,
) {
  var run = Shift(practice.trove(), deadlines: deadlines.for_practice())
  run.workers =
    (Stage.all + extra_workers.filter_map(it => it)).map(stage => Worker { name: "", stage })
  for at, priority in priorities { run.set_priority(Folder.all[at], priority) }
  run.advance(minutes % 24)
  scope = Folder.all[..5].filter(folder => is_searched[Int(folder)])
  (quoted, was_ready, was_late) =
    (price(run, forecast.of(run.pile), scope), ready_in(run, scope), late_names(run))

  run.promote_all(scope)
  expect quoted.ready == ready_in(run, scope)
  expect quoted.newly_late == late_names(run).filter(name => not was_late.has(name))
  expect quoted.ready.wait() is some(now) and was_ready.wait() is some(was) and now <= was
}

test "promoting Moussa's folders shows first that Katrin would pay" with test_tabs {
  tab = open_paused()
  tab.click("“sludge reef”")
  expect text(tab, ".price")
    == "It would be ready at about Mon 16:07. Katrin would start running late."
  expect tab.count(css(".level")) == 0
  expect text(tab, ".results .ready") == "Ready in about 18 h 37 min, at Tue 04:47."
  tab.click("Promote folders")
  expect text(tab, ".results .ready") == "Ready in about 5 h 57 min, at Mon 16:07."
  expect tab.is_disabled("Promote folders") and tab.count(css(".price")) == 0
  expect standing(tab, "Moussa") == "On course" and standing(tab, "Katrin") == "Running late"
  tab.click("Saved searches")
  expect card(tab, "Katrin", ".ready").starts_with("Ready in about 13 h 5 min, at Mon 23:15.")
}

test "a price has no time while a stage is empty, and all folders have no price" with test_tabs {
  tab = open_paused()
  for _ in 0..9 { tab.click("Add a worker to Index") }
  tab.click("“sludge reef”")
  expect text(tab, ".price") == "Nobody would start running late."
  tab.click("Saved searches")
  tab.click("“Senator Quill”")
  expect tab.count(css(".price")) == 0
}
