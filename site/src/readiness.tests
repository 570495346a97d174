import ./drawn {
  File, Known, Setup, all_known, crew_at, model_inside, model_pages, model_share, pile_of, shelves,
  twin_of,
}
import ./folders { Priority }
import ./forecast
import ./helpers { id_of, opening_shift, practice_pile, settle }
import ./invent
import ./reporters
import ./shift { Shift }
import ./trove { Document, Trove }

fn ready(pile: Pile, workers: [Worker], scope: [Folder]) -> Readiness {
  of(pile, workers, forecast.of(pile), scope)
}

test "a search waits for what's ahead of it in line, at the stages that it needs" {
  var pile = practice_pile()
  workers = crew_at(Stage.all)

  // Lisbon has 8 minutes of scans. The chairman's mailbox is ahead of it, and needs no reading.
  expect ready(pile, workers, [:lisbon_files]) == :at_least(8, skipped: 0)
  expect ready(pile, workers, [:chairman]) == :at_least(8 + 1, skipped: 0)
  expect ready(pile, workers, [:finance]) == :at_least(8 + 3 + 3, skipped: 0)
  expect ready(pile, workers, [:legal]) == :now
  pile.set_priority(:lisbon_files, :high)
  expect ready(pile, workers, [:lisbon_files]) == :about(8, skipped: 0)
  pile.set_priority(:finance, :urgent)
  expect ready(pile, workers, [:finance]) == :at_least(3 + 3, skipped: 0)
}

test "only an empty stage that the search needs holds it up, and the earliest is named" {
  pile = practice_pile()
  expect ready(pile, crew_at([:index]), [:lisbon_files]) == :unstaffed(:scan)
  expect ready(pile, crew_at([:index]), Folder.all) == :unstaffed(:open)
  expect ready(pile, crew_at([:open, :index]), [:finance]) == :at_least(14, skipped: 0)
  expect ready(pile, [], [:legal]) == :now
}

test "a part of a minute makes a stage count, but alone it needs no worker" {
  var made = Trove()
  scan = made.add(Document { name: "scan", kind: :scan })
  made.file(made.add(Document { name: "full", kind: :email, contents: [scan] }), :chairman)
  for _ in 0..4 {
    made.file(made.add(Document { name: "empty", kind: :email }), :chairman)
  }

  made.file(made.add(Document { name: "long", kind: :scan, pages: 20 }), :lisbon_files)
  made.file(made.add(Document { name: "last", kind: :email }), :laptops)
  var pile = Pile(made)
  pile.work_on([2, 3, 4, 5])
  settle(edit pile, ["full", "scan"])

  // One email in five held a scan, so the last one should need 0.4 minutes of reading.
  expect ready(pile, crew_at(Stage.all), [:laptops]) == :about(40, skipped: 0)
  settle(edit pile, ["long"])
  expect ready(pile, crew_at([:open, :index]), [:laptops]) == :about(5, skipped: 0)
}

test "no search waits for a skipped file, but its folder isn't ready" {
  var pile = practice_pile()
  workers = crew_at(Stage.all)
  pile.skip(id_of(pile, "voss.mbox"))
  expect ready(pile, workers, [:finance]) == :at_least(3 + 3, skipped: 0)
  expect ready(pile, [], [:chairman]) == :only_skipped(1)
  expect ready(pile, workers, [:lisbon_files]) == :about(8, skipped: 0)
}

// A slow model of the rule. `nudge` is added before rounding, since a sum that should end in
// exactly a half may fall on either side of it.
fn model(pile: Pile, workers: [Worker], scope: [Folder], nudge: F64) -> Readiness {
  var line = List<Size>()
  for priority in [Priority.urgent, :high, :normal] {
    for id in pile.known() {
      if pile.status(id) is :waiting(_) and pile.priorities()[id] == priority { line.push(id) }
    }
  }

  here = pile.known()
    .filter(id => pile.locations_of(id).any(at => scope.has(pile.trove.locations[at].folder)))
  own = line.filter(id => here.has(id))
  skipped = here.count(id => pile.status(id) is :skipped(_))
  last = own.last() else return if skipped > 0 { :only_skipped(skipped) } else { :now }
  while line.last() != last { _ = line.pop() }

  var waits = own.map(id => Stage.all.sum(stage => left(pile, id, stage)))
  for stage in Stage.all {
    if model_work(pile, own, stage) == 0.0 { continue }
    work = (model_work(pile, line, stage) + nudge).round().to_int() else panic("it's finite")
    hands = workers.count(worker => worker.stage == stage)
    if work > 0 and hands == 0 { return :unstaffed(stage) }
    if work > 0 { waits.push((work + hands - 1) / hands) }
  }

  opened = all_known(pile).filter(it => it.status.is_opened()).map(it => it.document.kind)
  is_blind = line.any(
    id => pile.status(id) == :waiting(:open) and not opened.has(pile.trove.documents[id].kind)
  )
  wait = waits.max() else panic("it has a document of its own")
  if is_blind { :at_least(wait, skipped) } else { :about(wait, skipped) }
}

fn left(pile: Pile, id: Size, stage: Stage) -> Int {
  pile.progress[id].minutes_left(pile.trove.documents[id], stage)
}

fn model_work(pile: Pile, ids: [Size], stage: Stage) -> F64 {
  known = all_known(pile)
  var minutes = 0.0
  for at, id in pile.known() {
    if not ids.has(id) { continue }
    minutes += F64(left(pile, id, stage))
    if pile.status(id) == :waiting(:open) { minutes += model_hidden(known, known[at], stage) }
  }

  minutes
}

fn model_hidden(known: [Known], file: Known, stage: Stage) -> F64 {
  (family, kind) = (file.folder.family, file.document.kind)
  if stage == :translate {
    return model_pages(known, family, kind) * model_share(known, file.folder)
  }

  model_inside(known, family, kind, it => it.document.minutes_at(stage))
}

test "in any pile, a ready time is what a slow model says" (files: [File; 10], setup: Setup) {
  (pile, workers, scope) = (setup.pile(files), crew_at(setup.stages), setup.scope())
  expect [-0.000001, 0.000001]
    .map(nudge => model(pile, workers, scope, nudge))
    .has(ready(pile, workers, scope))
}

test "a ready time is the same whatever the documents that haven't been found are" (
  files: [File; 10],
  others: [File; 10],
  setup: Setup,
) {
  (pile, twin) = (setup.promoted(pile_of(files)), setup.promoted(twin_of(files, others)))
  workers = crew_at(setup.stages)
  expect ready(twin, workers, setup.scope()) == ready(pile, workers, setup.scope())
}

fn expect_the_finishing_time(pile: Pile, workers: [Worker]) {
  (forecast, all) = (forecast.of(pile), ready(pile, workers, Folder.all))
  expect all.wait() == staffing.time_to_finish(pile, workers, forecast.minutes)
  if all is :unstaffed(stage) {
    expect stage == staffing.slowest(pile, workers, forecast.minutes)
  } else {
    expect (all is :at_least(_, _)) == (forecast.unguessable() > 0)
  }
}

test "for all folders, it's the pile's finishing time" (files: [File; 10], setup: Setup) {
  expect_the_finishing_time(setup.pile(files), crew_at(setup.stages))
}

test "that holds all through a full-size run, with promotions and retries" {
  set_time_limit(120s)
  var run = Shift(invent.trove(2))
  run.set_priority(:dakar_server, :urgent)
  run.set_priority(:legal, :high)
  while run.is_anyone_busy() {
    expect_the_finishing_time(run.pile, run.workers)
    run.advance(23)
    for id in run.pile.failures() { run.retry(id) }
  }

  expect ready(run.pile, run.workers, Folder.all) == :now
}

// The promised wait and the real one for each reporter who has folders of their own, from a trove's
// opening minute. If `is_promoted`, each is for a run in which just their folders were promoted.
fn promised_and_real(seed: Int, is_promoted: Bool) -> List<(Int, Int)> {
  opening = opening_shift(seed)
  reporters.all.filter(it => not it.search.is_everywhere()).map(reporter => {
    scope = reporter.search.scope()
    var run = copy opening
    if is_promoted { run.promote_all(scope) }
    promised = ready(run.pile, run.workers, scope).wait() else panic("every stage has a worker")
    var pile = copy run.pile, real = 0
    while pile.known_in(scope).any(id => not pile.status(id).is_settled()) {
      crew.work_a_minute(edit pile, run.workers)
      real += 1
    }

    (promised, real)
  })
}

// README.md has the same measurement over troves 1 to 100. Lucía's locked zip file is nearly last
// in line, so her time counts the whole pile's scans, though her own are read much sooner.
test "the first trove's ready times are within a fifth of the real ones, but for Lucía's" {
  set_time_limit(120s)
  expect promised_and_real(1, false) == [(1122, 1025), (1117, 1029), (709, 662), (1122, 606)]
  expect promised_and_real(1, true) == [(599, 575), (357, 322), (132, 155), (194, 203)]
}
