// Estimates what the unopened files hold, from what opened ones yielded in similar folders. It
// never looks at a location that hasn't been found.
import ./folders { Family, Folder }
import ./pile { Pile }
import ./trove { Document, Kind, Location, Stage }

// A number of documents, their pages, and the minutes that they need at each stage but Translate.
// Similar folders may be in other languages, so their minutes of translating are no guide.
data Load {
  documents: F64 = 0.0,
  pages: F64 = 0.0,
  opening: F64 = 0.0,
  scanning: F64 = 0.0,
  indexing: F64 = 0.0,
}

fn Load.add(edit self, other: Load, times: F64) {
  @documents += other.documents * times
  @pages += other.pages * times
  @opening += other.opening * times
  @scanning += other.scanning * times
  @indexing += other.indexing * times
}

// What's been seen of one kind of container. A duplicate isn't new work, so it isn't counted.
data Sample {
  opened: Int = 0,
  directly_inside: Load = Load {},
  kinds_inside: Map<Kind, Int> = Map(),
}

// The key's family is none for the sample that pools every folder.
type Samples = Map<(Family?, Kind), Sample>

pub table Basis | label: Str {
  similar       | "Similar folders"
  other         | "Other folders"
  nothing       | "Nothing to go by yet"
}

// One line of the estimate, for one kind of container in one family of folders.
pub data Guess {
  family: Family,
  kind: Kind,
  opened: Int,
  unopened: Int,
  basis: Basis,
  // The new documents that one of them is expected to hold, at any depth.
  average: F64,
  documents: Int,
}

pub type Forecast {
  pub readonly guesses: List<Guess>,
  // By stage, for both the known documents and the expected ones.
  pub readonly minutes: List<Int>,
  samples: Samples,
}

pub fn of(pile: Pile) -> Forecast {
  copies = first_copies(pile, Folder.all)
  (samples, counts) = (take_samples(pile, copies), count_unopened(pile, copies))
  var guesses = List<Guess>()
  for family in Family.all {
    for kind in Kind.all {
      sample = samples.get((family, kind)) else continue
      one = expected_inside(samples, family, kind)
      unopened = counts.get((family, kind)) else 0
      guesses.push(Guess {
        family,
        kind,
        opened: sample.opened,
        unopened,
        basis: basis_for(samples, family, kind),
        average: one.documents,
        documents: nearest(one.documents * F64(unopened)),
      })
    }
  }

  work = workload(pile, copies, samples, pile.known())
  Forecast { guesses, minutes: Stage.all.map(stage => work.minutes_at(stage)), samples }
}

// The work that remains in some known documents, and in what they're expected to hold.
pub type Workload {
  // Both are by stage.
  known: List<Int>,
  expected: List<F64>,
  // Whether one of them is an unopened file that there's nothing to compare with.
  pub readonly is_too_low: Bool,
}

pub fn Workload.minutes_at(self, stage: Stage) -> Int {
  @known[stage.step] + nearest(@expected[stage.step])
}

// Even a part of a minute counts here.
pub fn Workload.has_work_at(self, stage: Stage) -> Bool {
  @known[stage.step] > 0 or @expected[stage.step] > 0.0
}

// Name each document once. Their order doesn't matter, even to the rounding. The work is done once
// for the whole pile, so an unopened duplicate goes by its first found copy in any folder.
pub fn Forecast.workload_of(self, pile: Pile, ids: [Size]) -> Workload {
  workload(pile, first_copies(pile, Folder.all), @samples, ids)
}

fn workload(pile: Pile, copies: [Location], samples: Samples, ids: [Size]) -> Workload {
  wanted = Set.of(ids.filter(id => is_to_be_opened(pile, id)))
  unopened = copies.filter(location => wanted.has(location.document))
  counts = count_unopened(pile, unopened)
  var hidden = Load {}
  for family in Family.all {
    for kind in Kind.all {
      count = counts.get((family, kind)) else continue
      hidden.add(expected_inside(samples, family, kind), F64(count))
    }
  }

  Workload {
    known: Stage.all.map(stage => {
      ids.sum(id => pile.progress[id].minutes_left(pile.trove.documents[id], stage))
    }),
    expected: Stage.all.map(stage => match stage {
      :open => hidden.opening
      :scan => hidden.scanning
      :translate => expected_translating(pile, copies, samples, unopened)
      :index => hidden.indexing
    }),
    is_too_low: counts.any((key, _) => basis_for(samples, key.0, key.1) == :nothing),
  }
}

// Each document counts once, in the first place where it's been found in these folders.
fn first_copies(pile: Pile, scope: [Folder]) -> List<Location> {
  var copies = List<Location>(), is_counted = List.filled(pile.progress.size, false)
  for at, location in pile.trove.locations {
    if pile.is_found[at] and not is_counted[location.document] and scope.has(location.folder) {
      is_counted[location.document] = true
      copies.push(location)
    }
  }

  copies
}

// A file that failed to open, or was skipped unopened, is left out, since it will yield nothing
// unless it's retried or put back.
fn is_to_be_opened(pile: Pile, id: Size) -> Bool { pile.status(id) is :waiting(:open) }

// How many of these copies are still to be opened, by their folder's family and their kind. A
// duplicate can lie in two families, so it matters which of its copies is given.
fn count_unopened(pile: Pile, copies: [Location]) -> Map<(Family, Kind), Int> {
  var counts = Map<(Family, Kind), Int>()
  for location in copies {
    if not is_to_be_opened(pile, location.document) { continue }
    kind = pile.trove.documents[location.document].kind
    counts.get_or_insert((location.folder.family, kind), 0) += 1
  }

  counts
}

fn take_samples(pile: Pile, copies: [Location]) -> Samples {
  var samples: Samples = Map()
  for location in copies {
    document = pile.trove.documents[location.document]
    for family in [some(location.folder.family), none] {
      if document.kind.is_container() {
        edit sample = samples.get_or_insert((family, document.kind), Sample {})
        if pile.status(location.document).is_opened() { sample.opened += 1 }
      }

      outer = location.inside else continue
      holder = pile.trove.documents[pile.trove.locations[outer].document]
      samples.get_or_insert((family, holder.kind), Sample {}).add_inside(document)
    }
  }

  samples
}

fn Sample.add_inside(edit self, document: Document) {
  @kinds_inside.get_or_insert(document.kind, 0) += 1
  @directly_inside.documents += 1.0
  @directly_inside.pages += F64(document.page_count())
  @directly_inside.opening += F64(document.minutes_at(:open))
  @directly_inside.scanning += F64(document.minutes_at(:scan))
  @directly_inside.indexing += F64(document.minutes_at(:index))
}

fn basis_for(samples: Samples, family: Family, kind: Kind) -> Basis {
  if (samples.get((family, kind))?.opened else 0) > 0 { return :similar }
  if (samples.get((none, kind))?.opened else 0) > 0 { :other } else { :nothing }
}

// The average of what lies directly inside, plus what that is expected to hold in turn. It only
// looks inside later kinds, so that it ends even if a zip file has been seen in a zip file.
fn expected_inside(samples: Samples, family: Family, kind: Kind) -> Load {
  claim terminates
  decreases Kind.all.size - Int(kind)

  source: Family? = match basis_for(samples, family, kind) {
    :similar => family
    :other => none
    :nothing => return Load {}
  }

  sample = samples[(source, kind)]
  share = 1.0 / F64(sample.opened)
  var load = Load {}
  load.add(sample.directly_inside, share)
  for inner, count in sample.kinds_inside {
    if Int(inner) <= Int(kind) { continue }
    load.add(expected_inside(samples, family, inner), F64(count) * share)
  }

  load
}

// What's known of the folders that are in English, or of all the others together.
data Group { pages: Int = 0, foreign_pages: Int = 0 }

// An unopened file's pages are expected to need translating as often as the known pages in its
// folder's group do. Each of those takes a minute.
fn expected_translating(
  pile: Pile,
  copies: [Location],
  samples: Samples,
  unopened: [Location],
) -> F64 {
  var english = Group {}, others = Group {}
  for location in copies {
    document = pile.trove.documents[location.document]
    edit group = if location.folder.language == :english { english } else { others }
    group.pages += document.page_count()
    if document.language != :english { group.foreign_pages += document.page_count() }
  }

  in_english = unopened.filter(location => location.folder.language == :english)
  in_others = unopened.filter(location => location.folder.language != :english)
  hidden_pages(pile, samples, in_english) * (english.foreign_share() else 0.0)
    + hidden_pages(pile, samples, in_others) * (others.foreign_share() else 1.0)
}

fn hidden_pages(pile: Pile, samples: Samples, unopened: [Location]) -> F64 {
  var pages = 0.0
  for (family, kind), count in count_unopened(pile, unopened) {
    pages += expected_inside(samples, family, kind).pages * F64(count)
  }

  pages
}

// It's none while the group has no known page.
fn Group.foreign_share(self) -> F64? {
  if @pages == 0 { none } else { F64(@foreign_pages) / F64(@pages) }
}

fn nearest(amount: F64) -> Int { amount.round().to_int() else panic("an estimate is finite") }

// The documents that are expected to turn up in the whole trove.
pub fn Forecast.hidden(self) -> Int { @guesses.sum(guess => guess.documents) }

// While this isn't 0, the estimate leaves some files out, and is too low.
pub fn Forecast.unguessable(self) -> Int {
  @guesses.sum(guess => if guess.basis == :nothing { guess.unopened } else { 0 })
}

// The documents that are expected to turn up in some folders. It's none if they have an unopened
// file that there's nothing to compare with. Unlike a workload, this goes by a duplicate's first
// copy in these folders, since what it holds will turn up there wherever else it lies.
pub fn Forecast.hidden_in(self, pile: Pile, scope: [Folder]) -> Int? {
  var documents = 0
  for (family, kind), count in count_unopened(pile, first_copies(pile, scope)) {
    if basis_for(@samples, family, kind) == :nothing { return none }
    documents += nearest(expected_inside(@samples, family, kind).documents * F64(count))
  }

  documents
}
