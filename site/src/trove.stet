// Everything that's in the leak, including what nobody has found yet. A trove never changes once
// it's built. What the newsroom knows of it is kept in pile.stet.
import ./folders { Folder, Language }
import ./words

// A document goes through the stages that it needs, in this order.
pub table Stage | title: Str   | waiting: Str   | step: Int {
  open          | "Open"       | "To open"      | 0
  scan          | "Read scans" | "To read"      | 1
  translate     | "Translate"  | "To translate" | 2
  index         | "Index"      | "To index"     | 3
}

// In the made-up troves, a kind of file only holds kinds that are listed after it. The estimate
// would be too low for any other nesting.
pub table Kind | noun: Str     | plural: Str    | minutes_to_open: Int {
  disk         | "disk image"  | "disk images"  | 12
  mailbox      | "mailbox"     | "mailboxes"    | 8
  email        | "email"       | "emails"       | 1
  archive      | "zip file"    | "zip files"    | 3
  scan         | "scan"        | "scans"        | 0
  letter       | "PDF"         | "PDFs"         | 0
  sheet        | "spreadsheet" | "spreadsheets" | 0
}

pub fn Kind.is_container(self) -> Bool { @minutes_to_open > 0 }

pub fn Kind.has_pages(self) -> Bool { self is :email | :scan | :letter | :sheet }

pub type Pages = Int where 1 <= it <= 100

// A damaged document fails at `stage` this many times before it can be read.
pub data Damage { stage: Stage, failures: Int }

// One distinct file. However many copies of it there are, it's a single Document.
pub data Document {
  name: Text,
  kind: Kind,
  language: Language = :english,
  pages: Pages = 1,
  english: Text = "",
  // The words as they were written, if that wasn't in English.
  original: Text = "",
  damage: Damage? = none,
  // The ids of the documents that are directly inside this one.
  contents: List<Size> = [],
}

pub fn Document.page_count(self) -> Int {
  if @kind.has_pages() { @pages } else { 0 }
}

// The minutes that one worker needs for a first try, which is 0 for a stage that isn't needed.
pub fn Document.minutes_at(self, stage: Stage) -> Int {
  match stage {
    :open => @kind.minutes_to_open
    :scan => if @kind == :scan { 2 * @pages } else { 0 }
    :translate => if @language == :english { 0 } else { @pages }
    :index => 1
  }
}

// The name and the text in both languages, in the form that searches compare. Each has its own
// line, since a space could join the end of one and the start of the next into a number.
pub fn Document.words(self) -> Text { words.normalize("{@name}\n{@english}\n{@original}") }

// The sentences that show why a query finds the document, in English where that does as well.
pub fn Document.excerpt(self, query: Str) -> Text {
  sentences = words.sentences_with("{@english}\n{@original}", query)
  if sentences.is_empty() { @english } else { sentences.join(" … ") }
}

// One copy of a document. `inside` is the location of the file that holds it, if any does.
pub data Location { document: Size, folder: Folder, inside: Size? }

// A document's id is its position in `documents`, and likewise for a location.
pub type Trove {
  pub readonly documents: List<Document> = [],
  pub readonly locations: List<Location> = [],
  // Each document's name and text, in the form that searches compare.
  pub readonly words: List<Text> = [],
}
  claim @words.size == @documents.size
  claim every id, document in @documents { @words[id] == document.words() }
  // No file holds itself, however deep down.
  claim every id, document in @documents {
    every inner in document.contents { inner < id }
  }
  claim every location in @locations { location.document < @documents.size }
  claim every at, location in @locations {
    if location.inside is some(outer) { outer < at and @locations[outer].folder == location.folder }
  }
  // Inside each copy of a file lie copies of just what that file holds, no fewer and no more.
  claim every at, location in @locations {
    every id: Size {
      copies_inside(@locations, at, id)
        == @documents[location.document].contents.count(inner => inner == id)
    }
  }

spec fn copies_inside(locations: [Location], outer: Size, id: Size) -> Int {
  locations.count(location => location.document == id and location.inside == some(outer))
}

pub fn Trove.new() -> Trove { Trove {} }

// Returns the document's id. Add a container after its contents, since it names them by their ids.
pub fn Trove.add(edit self, take document: Document) -> Size {
  require document.contents.all(inner => inner < @documents.size)
  claim result == old @documents.size and @documents == old @documents + [old document]
  claim @locations == old @locations

  @words.push(document.words())
  @documents.push(document)
  @documents.size - 1
}

// Puts a copy of a document in a folder, which gives a location to everything inside it too.
pub fn Trove.file(edit self, document: Size, folder: Folder) {
  require document < @documents.size
  claim @documents == old @documents and (old @locations).is_prefix_of(@locations)
  claim @locations.has(Location { document, folder, inside: none })
  claim every at in old @locations.size..@locations.size {
    @locations[at].folder == folder
      and (@locations[at].inside is none) == (at == old @locations.size)
  }

  var pending: List<Location> = [Location { document, folder, inside: none }]
  while pending.pop() is some(location) {
    invariant if @locations.size == old @locations.size {
      pending == [Location { document, folder, inside: none }]
    } else {
      @locations[old @locations.size] == Location { document, folder, inside: none }
        and every next in pending { next.inside is not none }
    }

    invariant every next in pending {
      next.document < @documents.size
        and next.folder == folder
        and if next.inside is some(outer) {
          outer < @locations.size and @locations[outer].folder == folder
        }
    }

    invariant every at, placed in @locations {
      placed.document < @documents.size
        and if placed.inside is some(outer) {
          outer < at and @locations[outer].folder == placed.folder
        }
    }

    invariant every at, placed in @locations {
      every id: Size {
        copies_inside(@locations, at, id) + copies_inside(pending, at, id)
          == @documents[placed.document].contents.count(inner => inner == id)
      }
    }

    at = @locations.size
    @locations.push(location)
    contents = @documents[location.document].contents
    spec others = pending
    for done, id in reverse contents {
      invariant every outer: Size {
        every wanted: Size {
          copies_inside(pending, outer, wanted)
            == copies_inside(others, outer, wanted)
              + if outer == at { contents[done..].count(inner => inner == wanted) } else { 0 }
        }
      }

      pending.push(Location { document: id, folder, inside: at })
    }
  }
}

// Whether a document is this one, or is nested in it at any depth. It goes by the documents'
// contents alone, so it can be used to check the locations.
pub spec fn Trove.holds(self, outer: Size, id: Size) -> Bool {
  decreases outer

  document = @documents.get(outer) else return false
  outer == id or any inner in document.contents { @holds(inner, id) }
}

// Finds where a file's copy lies inside a copy of its container.
pub spec fn Trove.location_inside(self, outer: Size, id: Size) -> Size {
  require outer < @locations.size and @documents[@locations[outer].document].contents.has(id)
  claim result < @locations.size
  claim @locations[result]
    == Location { document: id, folder: @locations[outer].folder, inside: outer }

  prove copies_inside(@locations, outer, id) > 0

  @locations.find_where(location => location.document == id and location.inside == some(outer))
    else 0
}

// However deep a file is nested, it has a location in each folder that its container is in.
pub proof fn every_nested_file_has_a_location(trove: Trove, at: Size, id: Size) {
  require at < trove.locations.size and trove.holds(trove.locations[at].document, id)
  decreases trove.locations[at].document
  claim any location in trove.locations {
    location.document == id and location.folder == trove.locations[at].folder
  }

  contents = trove.documents[trove.locations[at].document].contents
  if contents.first_where(inner => trove.holds(inner, id)) is some(inner) {
    every_nested_file_has_a_location(trove, trove.location_inside(at, inner), id)
  }
}

// The names that lead to a location, from its folder down to the file that holds it.
pub fn Trove.path_to(self, at: Size) -> List<Text> {
  location = @locations[at]
  outer = location.inside else return [location.folder.title]
  @path_to(outer) + [@documents[@locations[outer].document].name]
}
