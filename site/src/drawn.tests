// Small piles that are built from drawn values, and a slow model of what their files should hold.
import ./crew { Worker }
import ./folders { Family, Folder, Language, Priority }
import ./helpers { settle }
import ./pile { Pile }
import ./progress { Status }
import ./trove { Damage, Document, Kind, Pages, Stage, Trove }

// Two families, each with a folder in English and one that isn't.
pub const shelves = [Folder.chairman, :panama_mail, :legal, :fleet]

pub type Shelf = Int where 0 <= it <= 3

pub type Minutes = Int where 0 <= it <= 12

// A container holds some of the files before it, which are picked by counting back.
pub data File {
  kind: Kind,
  language: Language,
  pages: Pages,
  fails_at: Stage?,
  holds: [u8?; 3],
  shelves: [Shelf?; 2],
  is_worked_on: Bool,
  // It's skipped after this many minutes of work, if it's still waiting then.
  skipped_after: Minutes?,
}

fn File.document(self, id: Size) -> Document {
  picks = @holds.filter_map(back => if id > 0 and @kind.is_container() { back } else { none })
  Document {
    name: "file{id}",
    kind: @kind,
    language: @language,
    pages: @pages,
    damage: @fails_at.map(stage => Damage { stage, failures: 1 }),
    contents: picks.map(back => Size(id - 1 - Int(back) % id)),
  }
}

pub fn pile_of(files: [File]) -> Pile {
  var made = Trove()
  for id, file in files {
    _ = made.add(file.document(id))
    for shelf in file.shelves.filter_map(shelf => shelf) { made.file(id, shelves[shelf]) }
  }

  var pile = Pile(made)
  for id, file in reverse files {
    if not pile.known().has(id) { continue }
    if file.is_worked_on {
      settle(edit pile, ["file{id}"])
    } else if file.skipped_after is some(minutes) {
      for _ in 0..minutes { pile.work_on([id]) }
      pile.skip(id)
    }
  }

  pile
}

// The same pile, but with other files in place of all those that haven't been found.
pub fn twin_of(files: [File; 10], others: [File; 10]) -> Pile {
  pile = pile_of(files)
  var changed = copy files
  for id, other in others {
    if not pile.known().has(id) {
      changed[id] = File { ..other, shelves: [none, none] }
    } else if not pile.status(id).is_opened() {
      changed[id].holds = other.holds
    }
  }

  pile_of(changed)
}

pub fn crew_at(stages: [Stage]) -> List<Worker> { stages.map(stage => Worker { name: "", stage }) }

// How a drawn pile has been steered, and which of its folders are searched.
pub data Setup {
  priorities: [Priority; 4],
  stages: [Stage; 7],
  is_searched: [Bool; 4],
  minutes: u8,
}

pub fn Setup.promoted(self, take pile: Pile) -> Pile {
  for at, priority in @priorities { pile.set_priority(shelves[at], priority) }
  pile
}

// A few minutes of work leave some documents partway through.
pub fn Setup.pile(self, files: [File]) -> Pile {
  var pile = @promoted(pile_of(files))
  for _ in 0..@minutes % 8 { crew.work_a_minute(edit pile, crew_at(@stages)) }
  pile
}

pub fn Setup.scope(self) -> List<Folder> {
  [0, 1, 2, 3].filter(at => @is_searched[at]).map(at => shelves[at])
}

// A slow model of the estimate. It starts from each known document's first found copy.
pub data Known { document: Document, status: Status, folder: Folder, holder: Kind? }

pub fn all_known(pile: Pile) -> List<Known> {
  (documents, locations) = (pile.trove.documents, pile.trove.locations)
  pile.known().map(id => {
    first = locations[pile.locations_of(id)[0]]
    Known {
      document: documents[id],
      status: pile.status(id),
      folder: first.folder,
      holder: first.inside.map(outer => documents[locations[outer].document].kind),
    }
  })
}

fn Known.pages(self) -> Int {
  if @document.kind is :email | :scan | :letter | :sheet { @document.pages } else { 0 }
}

pub fn model_pages(known: [Known], family: Family, kind: Kind) -> F64 {
  model_inside(known, family, kind, it => it.pages())
}

// How much of something an unopened file should hold, at any depth.
pub fn model_inside(known: [Known], family: Family, kind: Kind, measure: fn(Known) -> Int) -> F64 {
  for compared in [known.filter(it => it.folder.family == family), known.list()] {
    opened = compared.count(it => it.document.kind == kind and it.status.is_opened())
    if opened == 0 { continue }
    var total = 0.0
    for inner in compared.filter(it => it.holder == kind) {
      total += F64(measure(inner))
      if Int(inner.document.kind) > Int(kind) {
        total += model_inside(known, family, inner.document.kind, measure)
      }
    }

    return total / F64(opened)
  }

  0.0
}

pub fn model_share(known: [Known], folder: Folder) -> F64 {
  group = known.filter(it => (it.folder.language == :english) == (folder.language == :english))
  pages = group.sum(it => it.pages())
  if pages == 0 {
    return if folder.language == :english { 0.0 } else { 1.0 }
  }

  F64(group.filter(it => it.document.language != :english).sum(it => it.pages())) / F64(pages)
}
