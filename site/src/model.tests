// Compares a shift with a slow model of the brief, on small troves that are full of duplicates and
// damage. The model walks the files' contents afresh for each question, and has no locations.
import ./crew
import ./folders { Folder, Priority }
import ./hindsight
import ./progress { Status }
import ./search { Search }
import ./shift { Shift }
import ./trove { Damage, Document, Kind, Stage, Trove }
import ./wording

type Shelf = Int where 0 <= it <= 2
type Word = reef | reefs | coral
type Failures = Int where 0 <= it <= 4

// A file holds up to two of the files before it, which are picked by counting back.
data File {
  kind: Kind,
  is_french: Bool,
  word: Word,
  stage: Stage,
  failures: Failures,
  holds: [u8?; 2],
  shelves: [Shelf?; 2],
}

type Step =
  | work(u8)
  | promote(Shelf, Priority)
  | retry(u8)
  | skip(u8)
  | put_back(u8)
  | move(u8, Stage)

type Files = List<File> where 1 <= it.size <= 7
type Steps = List<Step> where it.size <= 20

const shelves = [Folder.chairman, :legal, :dakar_server]

// What's left of a document's route is a list of stages, each with the minutes for a first try.
data Job { route: List<(Stage, Int)>, spent: Int = 0, failures: Int = 0, is_failed: Bool = false }
data Found { id: Size, folder: Folder, path: List<Text> }

data Model {
  documents: List<Document> = [],
  jobs: List<Job> = [],
  loose: List<(Size, Folder)> = [],
  priorities: Map<Folder, Priority> = Map(),
  skipped: Set<Int> = Set(),
}

fn build(files: [File]) -> (Shift, Model) {
  var made = Trove(), model = Model {}
  for id, file in files {
    opening = [12, 8, 1, 3, 0, 0, 0][Int(file.kind)]
    var contents = List<Size>()
    for back in file.holds {
      if back is some(count) and id > 0 and opening > 0 { contents.push(id - 1 - Int(count) % id) }
    }

    document = Document {
      name: "file{id}",
      kind: file.kind,
      language: if file.is_french { :french } else { :english },
      english: "The {file.word.name}.",
      original: if file.is_french { "Le RÉCIF." } else { "" },
      damage: Damage { stage: file.stage, failures: file.failures },
      contents,
    }

    route: List<(Stage, Int)> = [
      (:open, opening),
      (:scan, if file.kind == :scan { 2 } else { 0 }),
      (:translate, if file.is_french { 1 } else { 0 }),
      (:index, 1),
    ]
    _ = made.add(document)
    model.documents.push(document)
    model.jobs.push(Job { route: route.filter(leg => leg.1 > 0) })
    for shelf in file.shelves.filter_map(shelf => shelf) {
      made.file(id, shelves[shelf])
      model.loose.push((id, shelves[shelf]))
    }
  }

  (Shift(made), model)
}

fn Model.status(self, id: Size) -> Status {
  (stage, _) = @jobs[id].route.first() else return :searchable
  if @skipped.has(id) { return :skipped(stage) }
  if @jobs[id].is_failed { :failed(stage) } else { :waiting(stage) }
}

fn Model.walk(self, top: Found, sees_all: Bool) -> List<Found> {
  var copies: List<Found> = [top]
  if not sees_all and @jobs[top.id].route.any(leg => leg.0 == :open) { return copies }
  for id in @documents[top.id].contents {
    copies.append(
      @walk(Found { id, folder: top.folder, path: top.path + ["file{top.id}"] }, sees_all)
    )
  }

  copies
}

fn Model.copies(self, sees_all: Bool = false) -> List<Found> {
  @loose.flat_map(((id, folder)) => @walk(Found { id, folder, path: [folder.title] }, sees_all))
}

fn ids_of(copies: [Found]) -> List<Size> {
  var ids = List<Size>()
  for found in copies {
    if not ids.has(found.id) { ids.push(found.id) }
  }

  ids
}

fn Model.level(self, id: Size) -> Int {
  @copies().filter(it => it.id == id).map(it => Int(@priorities.get(it.folder) else :normal)).max()
    else 0
}

fn Model.work_a_minute(edit self, stages: [Stage]) {
  var taken = List<Size>()
  for stage in stages {
    waiting = ids_of(@copies()).filter(id => @status(id) == :waiting(stage) and not taken.has(id))
    if waiting.min_by(id => -@level(id)) is some(id) { taken.push(id) }
  }

  for id in taken {
    edit job = @jobs[id]
    (stage, minutes) = job.route[0]
    job.spent += 1
    if job.spent < minutes * (job.failures + 1) { continue }
    job.spent = 0
    if @documents[id].damage is some(damage)
        and damage.stage == stage
        and job.failures < damage.failures {
      (job.failures, job.is_failed) = (job.failures + 1, true)
    } else {
      job.route.remove(0)
      job.failures = 0
    }
  }
}

fn Model.retry(edit self, id: Size) {
  if @jobs[id].failures < 3 { @jobs[id].is_failed = false }
}

fn Model.skip(edit self, id: Size) {
  if @status(id) is :waiting(_) { _ = @skipped.add(id) }
}

fn Model.put_back(edit self, id: Size) { _ = @skipped.swap_remove(id) }

// "reef" begins "reefs" too, and "recif" is only in the French.
fn search_of(folder: Folder) -> Search { Search { query: "recif, Reef", folders: [folder] } }

// All that the search should find, once everything has been read.
fn Model.matching(self, folder: Folder) -> List<Size> {
  ids_of(@copies(sees_all: true).filter(it => it.folder == folder))
    .filter(id => @documents[id].language == :french and @documents[id].english != "The coral.")
}

fn Model.hits(self, folder: Folder) -> List<Size> {
  matching = @matching(folder)
  ids_of(@copies().filter(it => it.folder == folder))
    .filter(id => matching.has(id) and @status(id) == :searchable)
}

fn expect_agreement(shift: Shift, model: Model) {
  (pile, copies) = (shift.pile, model.copies())
  for id in 0..model.jobs.size {
    own = copies.filter(it => it.id == id)
    expect pile.status(id) == model.status(id) and Int(pile.priorities()[id]) == model.level(id)
    expect pile.locations_of(id).map(at => pile.trove.path_to(at)) == own.map(it => copy it.path)
    titles = wording.folder_titles(pile, id)
    expect shelves.all(
      folder => titles.contains(folder.title) == own.any(it => it.folder == folder)
    )
  }

  unread = ids_of(copies).count(id => model.status(id) != :searchable)
  for folder in shelves {
    here = ids_of(copies.filter(it => it.folder == folder))
    expect pile.is_complete(folder) == here.all(id => model.status(id) is :searchable | :failed(_))

    (given, hits) = (search.answer(pile, search_of(folder)), model.hits(folder))
    expect given.hits == hits
    expect hindsight.missed_by(pile, search_of(folder), none)
      == model.matching(folder).filter(id => not hits.has(id))

    unread_here = here.count(id => model.status(id) != :searchable)
    expect given.blind_spot().words().list().filter_map(word => word.to_int())
      == [unread_here, unread - unread_here]
  }
}

test "a shift agrees with a plain model, step by step and at its end" (files: Files, steps: Steps) {
  set_time_limit(120s)
  var (shift, model) = build(files)

  // With one worker at each stage, the order of the queues matters.
  shift.workers = Stage.all.map(stage => crew.Worker { name: stage.name, stage })
  expect_agreement(shift, model)
  for step in steps {
    match step {
      :work(minutes) => work(edit shift, edit model, minutes % 16)
      :promote(shelf, priority) => {
        shift.set_priority(shelves[shelf], priority)
        model.priorities[shelves[shelf]] = priority
      }
      :retry(pick) => {
        shift.retry(Int(pick) % files.size)
        model.retry(Int(pick) % files.size)
      }
      :skip(pick) => {
        shift.skip(Int(pick) % files.size)
        model.skip(Int(pick) % files.size)
      }
      :put_back(pick) => {
        shift.put_back(Int(pick) % files.size)
        model.put_back(Int(pick) % files.size)
      }
      :move(pick, stage) => shift.workers[pick % 4].stage = stage
    }

    expect_agreement(shift, model)
  }

  // A reporter files for each folder here, and the work goes on.
  filings = shelves.map(
    folder => (folder, search.answer(shift.pile, search_of(folder)), model.hits(folder))
  )
  for id in 0..files.size {
    shift.put_back(id)
    model.put_back(id)
  }

  shift.workers = crew.starting_crew()
  while shift.is_anyone_busy()
      or shift.pile.failures().any(id => shift.pile.progress[id].can_retry()) {
    for id in 0..files.size {
      shift.retry(id)
      model.retry(id)
    }

    work(edit shift, edit model, 8)
    expect_agreement(shift, model)
  }

  expect shelves.all(folder => shift.pile.is_complete(folder))
  for (folder, filed, hits) in filings {
    expect hindsight.missed_by(shift.pile, search_of(folder), filed)
      == model.matching(folder).filter(id => not hits.has(id))
  }
}

fn work(edit shift: Shift, edit model: Model, minutes: Int) {
  shift.advance(minutes)
  for _ in 0..minutes {
    model.work_a_minute(shift.workers.map(worker => worker.stage))
  }
}
