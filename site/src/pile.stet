// What the newsroom knows of a trove: which files have come to light, and how far each has got.
// Progress is kept for each document and not for each copy, so a duplicate is processed once.
import ./folders { Folder, Priority }
import ./progress { Progress, Status, minutes_needed, work_adds_up }
import ./trove { Location, Stage, Trove }

pub type Pile {
  pub readonly trove: Frozen<Trove>,
  // By document.
  pub readonly progress: List<Progress>,
  // By location.
  pub readonly is_found: List<Bool>,
  promotions: Map<Folder, Priority> = Map(),
}
  claim @progress.size == @trove.documents.size
  claim is_all_that_shows(@is_found, @trove, @progress)
  claim every id, now in @progress { now.fits(@trove.documents[id]) }
  // No document ever goes back to a stage that it has passed.
  claim every method {
    every id, was in old @progress { @progress[id].status.step() >= was.status.step() }
  }
  // No location that has been found is ever forgotten.
  claim every method {
    identical(@trove, old @trove)
      and every at, was_found in old @is_found { @is_found[at] or not was_found }
  }

// A file is found exactly when it lies loose in a folder, or the file that holds it has been found
// and opened.
pub spec fn is_all_that_shows(is_found: [Bool], trove: Trove, progress: [Progress]) -> Bool {
  is_found.size == trove.locations.size and every at, location in trove.locations {
    is_found[at] == match location.inside {
      none => true
      some(outer) =>
        is_found[outer] and progress[trove.locations[outer].document].status.is_opened()
    }
  }
}

fn discover(trove: Trove, progress: [Progress]) -> List<Bool> {
  proved require progress.size == trove.documents.size
  claim is_all_that_shows(result, trove, progress)

  var is_found = List<Bool>()
  for location in trove.locations {
    is_found.push(match location.inside {
      none => true
      some(outer) =>
        is_found[outer] and progress[trove.locations[outer].document].status.is_opened()
    })
  }

  is_found
}

pub fn Pile.new(take trove: Trove) -> Pile {
  claim identical(result.trove.documents, old trove.documents)
    and identical(result.trove.locations, old trove.locations)
  claim every id, now in result.progress { now == Progress.start(result.trove.documents[id]) }
  claim every folder: Folder { result.folder_priority(folder) == :normal }

  progress = trove.documents.map(document => Progress.start(document))
  is_found = discover(trove, progress)
  Pile { trove: Frozen.of(trove), progress, is_found }
}

pub fn Pile.status(self, id: Size) -> Status { @progress[id].status }

// Whether a copy of the document has been found in one of these folders.
pub spec fn Pile.is_known_in(self, id: Int, scope: [Folder]) -> Bool {
  any at, location in @trove.locations {
    @is_found[at] and location.document == id and scope.has(location.folder)
  }
}

// The documents that are known to be in these folders, each once, in the order of their first copy.
pub fn Pile.known_in(self, scope: [Folder]) -> List<Size> {
  claim every id: Size { result.has(id) == @is_known_in(id, scope) }
  claim every id in result { id < @progress.size }
  claim result.all_distinct(id => id)

  var known = List<Size>(), is_listed = List.filled(@progress.size, false)
  for at, location in @trove.locations {
    invariant every id, listed in is_listed { listed == known.has(id) }

    if @is_found[at] and not is_listed[location.document] and scope.has(location.folder) {
      is_listed[location.document] = true
      known.push(location.document)
    }
  }

  known
}

pub fn Pile.known(self) -> List<Size> { @known_in(Folder.all) }

// Whether a folder is complete or has work is defined by its found copies, while counts and ready
// times go by its list of known documents. This takes a proof from the one to the other.
pub proof fn every_found_copy_is_listed(pile: Pile, scope: [Folder]) {
  claim every at, location in pile.trove.locations {
    if pile.is_found[at] and scope.has(location.folder) {
      pile.is_known_in(location.document, scope) and pile.known_in(scope).has(location.document)
    }
  }
}

pub spec fn Pile.copies_of(self, id: Int) -> Int {
  range_list(0, @is_found.size).count(at => @is_found[at] and @trove.locations[at].document == id)
}

// Every place where the document has turned up so far.
pub fn Pile.locations_of(self, id: Size) -> List<Size> {
  claim every at, location in @trove.locations {
    result.has(at) == (@is_found[at] and location.document == id)
  }

  claim result.size == @copies_of(id)
  claim every at in result { at < @trove.locations.size }
  claim result.all_distinct(at => at)

  var found = List<Size>()
  for at, location in @trove.locations {
    if @is_found[at] and location.document == id { found.push(at) }
  }

  found
}

// Every copy that has been found in a folder, at any depth.
pub fn Pile.locations_in(self, folder: Folder) -> List<Size> {
  claim every at, location in @trove.locations {
    result.has(at) == (@is_found[at] and location.folder == folder)
  }

  claim every at in result { at < @trove.locations.size }
  claim result.all_distinct(at => at)

  // They make a tree, since the file that holds each one is listed too.
  claim every at in result {
    if @trove.locations[at].inside is some(outer) { result.has(outer) }
  }

  var found = List<Size>()
  for at, location in @trove.locations {
    if @is_found[at] and location.folder == folder { found.push(at) }
  }

  found
}

// How many copies of each document have been found.
pub fn Pile.copy_counts(self) -> List<Int> {
  claim result.size == @progress.size
  claim every id, count in result { count == @copies_of(id) }

  var counts = List.filled(@progress.size, 0)
  for at, location in @trove.locations {
    if @is_found[at] { counts[location.document] += 1 }
  }

  counts
}

// The documents that have been found in more than one place.
pub fn Pile.duplicates(self) -> List<Size> {
  claim every id in 0..@progress.size { result.has(id) == (@copies_of(id) > 1) }
  claim every id in result { id < @progress.size }
  claim result.all_distinct(id => id)

  copies = @copy_counts()
  @known().filter(id => copies[id] > 1)
}

pub fn Pile.folder_priority(self, folder: Folder) -> Priority {
  @promotions.get(folder) else :normal
}

pub fn Pile.set_priority(edit self, folder: Folder, priority: Priority) {
  claim every other: Folder {
    @folder_priority(other) == if other == folder { priority } else { old @folder_priority(other) }
  }

  claim identical(@progress, old @progress) and identical(@is_found, old @is_found)
  claim @minutes_given() == (old self).minutes_given()

  @promotions[folder] = priority
}

// Each document's priority, which is the highest among the folders where it has been found.
pub fn Pile.priorities(self) -> List<Priority> {
  claim result.size == @progress.size
  claim every at, location in @trove.locations {
    if @is_found[at] {
      result[location.document].level >= @folder_priority(location.folder).level
    }
  }

  claim every id, priority in result {
    priority == :normal or any at, location in @trove.locations {
      @is_found[at] and location.document == id and @folder_priority(location.folder) == priority
    }
  }

  var highest = List.filled(@progress.size, Priority.normal)
  for at, location in @trove.locations {
    priority = @folder_priority(location.folder)
    if @is_found[at] and priority.level > highest[location.document].level {
      highest[location.document] = priority
    }
  }

  highest
}

// The minutes of work that one document has had.
pub spec fn Pile.minutes_given_to(self, id: Int) -> Int {
  opaque

  @progress[id].minutes_given(@trove.documents[id])
}

// The same for the whole pile, with each duplicate counted once.
pub spec fn Pile.minutes_given(self) -> Int {
  range_list(0, @progress.size).sum(id => @minutes_given_to(id))
}

// The most work that a trove can be given, if every failure is retried.
pub spec fn most_minutes(trove: Trove) -> Int {
  range_list(0, trove.documents.size).sum(id => minutes_needed(trove.documents[id]))
}

pub proof fn work_is_limited(pile: Pile) {
  claim every id in 0..pile.progress.size {
    0 <= pile.minutes_given_to(id) <= minutes_needed(pile.trove.documents[id])
  }

  claim 0 <= pile.minutes_given() <= most_minutes(pile.trove)

  // The limit holds for each document, and so for their sum.
  prove every id in 0..pile.progress.size {
    0 <= pile.minutes_given_to(id) <= minutes_needed(pile.trove.documents[id])
  } by {
    work_adds_up(pile.progress[id], pile.trove.documents[id])
  }
}

// If one of the first `count` documents has had more work, and none less, then so have they in all.
proof fn more_for_one_is_more_in_all(was: Pile, now: Pile, count: Int) {
  require 0 <= count <= was.progress.size and count <= now.progress.size
  require every id in 0..count { now.minutes_given_to(id) >= was.minutes_given_to(id) }
  decreases count

  spec gain = range_list(0, count).sum(id => now.minutes_given_to(id))
    - range_list(0, count).sum(id => was.minutes_given_to(id))
  claim gain >= 0
  claim every id in 0..count { gain >= now.minutes_given_to(id) - was.minutes_given_to(id) }

  if count > 0 { more_for_one_is_more_in_all(was, now, count - 1) }
}

// Gives a minute of work to each of these documents.
pub fn Pile.work_on(edit self, ids: [Size]) {
  proved require ids.all_distinct(id => id) and every id in ids { id < @progress.size }
  claim every id, was in old @progress {
    @progress[id] == if ids.has(id) { was.after_a_minute(@trove.documents[id]) } else { was }
  }

  claim every folder: Folder { @folder_priority(folder) == old @folder_priority(folder) }
  claim every id, was in old @progress {
    @minutes_given_to(id)
      == (old self).minutes_given_to(id)
        + (if ids.has(id) and was.status is :waiting(_) { 1 } else { 0 })
  }

  claim if ids.any(id => (old @progress)[id].status is :waiting(_)) {
    @minutes_given() > (old self).minutes_given()
  }

  for done, id in ids {
    invariant @progress.size == old @progress.size
    invariant every other, was in old @progress {
      @progress[other]
        == if ids[..done].has(other) { was.after_a_minute(@trove.documents[other]) } else { was }
    }

    @progress[id] = @progress[id].after_a_minute(@trove.documents[id])
  }

  @is_found = discover(@trove, @progress)
  proof more_for_one_is_more_in_all(old self, self, @progress.size)
}

// The list of failures, which leaves out no failed file that has been found.
pub fn Pile.failures(self) -> List<Size> {
  claim every at, location in @trove.locations {
    if @is_found[at] and @status(location.document) is :failed(_) { result.has(location.document) }
  }

  claim every id in result { @status(id) is :failed(_) }

  @known().filter(id => @status(id) is :failed(_))
}

// The failed documents in these folders that have a try left, each once.
pub fn Pile.retryable_in(self, scope: [Folder]) -> List<Size> {
  claim every id: Size {
    result.has(id) == (@is_known_in(id, scope) and @progress[id].can_retry())
  }

  claim result.all_distinct(id => id)

  @known_in(scope).filter(id => @progress[id].can_retry())
}

pub fn Pile.retry(edit self, id: Size) {
  // A failed file with a try left waits again where it failed, and keeps its count of failures.
  spec was = old @progress[id]
  claim @progress[id].status == match was.status {
    :failed(stage) if was.failures < 3 => Status.waiting(stage)
    else => was.status
  }

  claim @progress[id].failures == was.failures
  claim @progress == (old @progress).with_item_at(id, was.after_retry())
  claim identical(@is_found, old @is_found)
  claim every other in 0..@progress.size {
    @minutes_given_to(other) == (old self).minutes_given_to(other)
  }

  claim @minutes_given() == (old self).minutes_given()
  claim every folder: Folder { @folder_priority(folder) == old @folder_priority(folder) }

  @progress[id] = @progress[id].after_retry()
}

pub fn Pile.skip(edit self, id: Size) {
  claim @progress == (old @progress).with_item_at(id, (old @progress[id]).after_skip())
  claim identical(self, Pile { ..old self, progress: @progress })
  claim every other in 0..@progress.size {
    @minutes_given_to(other) == (old self).minutes_given_to(other)
  }

  claim @minutes_given() == (old self).minutes_given()

  @progress[id] = @progress[id].after_skip()
}

pub fn Pile.put_back(edit self, id: Size) {
  claim @progress == (old @progress).with_item_at(id, (old @progress[id]).after_put_back())
  claim identical(self, Pile { ..old self, progress: @progress })
  claim every other in 0..@progress.size {
    @minutes_given_to(other) == (old self).minutes_given_to(other)
  }

  claim @minutes_given() == (old self).minutes_given()

  @progress[id] = @progress[id].after_put_back()
}

pub fn Pile.is_complete(self, folder: Folder) -> Bool {
  claim result == every at, location in @trove.locations {
    if location.folder == folder and @is_found[at] { @status(location.document).is_settled() }
  }

  @known_in([folder]).all(id => @status(id).is_settled())
}

// A folder with no work in it is complete, but for any skipped files.
pub fn Pile.has_work_in(self, folder: Folder) -> Bool {
  claim result == any at, location in @trove.locations {
    location.folder == folder and @is_found[at] and @status(location.document) is :waiting(_)
  }

  @known_in([folder]).any(id => @status(id) is :waiting(_))
}

// Whether a location is somewhere inside a file that's listed as having failed to open.
pub spec fn Pile.is_behind_a_failure(self, at: Int) -> Bool {
  decreases at

  outer = @trove.locations.get(at)?.inside else return false
  (@is_found[outer] and @progress[@trove.locations[outer].document].status == :failed(:open))
    or @is_behind_a_failure(outer)
}

// A complete folder hides no unfinished work. This is about all that's really in it, at any depth,
// and not only about what has been found.
pub proof fn nothing_hides_in_a_complete_folder(pile: Pile, at: Size) {
  require at < pile.trove.locations.size and pile.is_complete(pile.trove.locations[at].folder)
  decreases at
  claim if pile.is_found[at] {
    pile.status(pile.trove.locations[at].document) is :searchable | :failed(_)
  } else {
    pile.is_behind_a_failure(at)
  }

  if pile.trove.locations[at].inside is some(outer) {
    nothing_hides_in_a_complete_folder(pile, outer)
  }
}

// Whether a document is searchable or listed as failed, and the same goes for all that it holds,
// unless it failed to open. It goes by the documents' contents, and not by their locations.
pub spec fn Pile.is_accounted_for(self, id: Size, listed: [Size]) -> Bool {
  decreases id

  document = @trove.documents.get(id) else return false
  status = @progress[id].status
  (status == :searchable or (status is :failed(_) and listed.has(id)))
    and (status == :failed(:open)
      or every inner in document.contents { @is_accounted_for(inner, listed) })
}

// The brief's first rule, for each file that has been found in a complete folder. Those that lie
// loose in it always have been.
pub proof fn all_that_a_complete_folder_holds_is_accounted_for(pile: Pile, at: Size) {
  require at < pile.trove.locations.size and pile.is_found[at]
  require pile.is_complete(pile.trove.locations[at].folder)
  decreases pile.trove.locations[at].document

  spec id = pile.trove.locations[at].document
  claim pile.is_accounted_for(id, pile.failures())

  if pile.status(id) != :failed(:open) {
    prove every inner in pile.trove.documents[id].contents {
      pile.is_accounted_for(inner, pile.failures())
    } by {
      all_that_a_complete_folder_holds_is_accounted_for(pile, pile.trove.location_inside(at, inner))
    }
  }
}
