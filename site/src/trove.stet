// Everything that's in the leak, including what nobody has found yet. A trove never changes once
// it's built. What the newsroom knows of it is kept in pile.stet.
import ./folders { Folder, Language }
import ./words

// A document goes through the stages that it needs, in this order.
pub table Stage | title: Str   | waiting: Str   | step: Int {
  open          | "Open"       | "To open"      | 0
  scan          | "Read scans" | "To read"      | 1
  translate     | "Translate"  | "To translate" | 2
  index         | "Index"      | "To index"     | 3
}

// A kind of file only ever holds kinds that are listed after it.
pub table Kind | noun: Str     | plural: Str    | minutes_to_open: Int {
  disk         | "disk image"  | "disk images"  | 12
  mailbox      | "mailbox"     | "mailboxes"    | 8
  email        | "email"       | "emails"       | 1
  archive      | "zip file"    | "zip files"    | 3
  scan         | "scan"        | "scans"        | 0
  letter       | "PDF"         | "PDFs"         | 0
  sheet        | "spreadsheet" | "spreadsheets" | 0
}

pub fn Kind.is_container(self) -> Bool { @minutes_to_open > 0 }

pub type Pages = Int where 1 <= it <= 100

// A damaged document fails at `stage` this many times before it can be read.
pub data Damage { stage: Stage, failures: Int }

// One distinct file. However many copies of it there are, it's a single Document.
pub data Document {
  name: Text,
  kind: Kind,
  language: Language = :english,
  pages: Pages = 1,
  english: Text = "",
  // The words as they were written, if that wasn't in English.
  original: Text = "",
  damage: Damage? = none,
  // The ids of the documents that are directly inside this one.
  contents: List<Size> = [],
}

// The minutes that one worker needs for a first try, which is 0 for a stage that isn't needed.
pub fn Document.minutes_at(self, stage: Stage) -> Int {
  match stage {
    :open => @kind.minutes_to_open
    :scan => if @kind == :scan { 2 * @pages } else { 0 }
    :translate => if @language == :english { 0 } else { @pages }
    :index => 1
  }
}

// The sentence that best shows why a query finds the document, in English if that has one.
pub fn Document.excerpt(self, query: Str) -> Text {
  words.sentence_with(@english, query) else words.sentence_with(@original, query) else copy @english
}

// One copy of a document. `inside` is the location of the file that holds it, if any does.
pub data Location { document: Size, folder: Folder, inside: Size? }

// A document's id is its position in `documents`, and likewise for a location.
pub type Trove {
  pub readonly documents: List<Document> = [],
  pub readonly locations: List<Location> = [],
  // Each document's name and text, in the form that searches compare.
  pub readonly words: List<Text> = [],
}
  claim @words.size == @documents.size
  claim every location in @locations { location.document < @documents.size }
  claim every at, location in @locations {
    if location.inside is some(outer) { outer < at and @locations[outer].folder == location.folder }
  }

pub fn Trove.new() -> Trove { Trove {} }

// Returns the document's id. Add a container after its contents, since it names them by their ids.
pub fn Trove.add(edit self, take document: Document) -> Size {
  @words.push(words.normalize("{document.name} {document.english} {document.original}"))
  @documents.push(document)
  @documents.size - 1
}

// Puts a copy of a document in a folder, which gives a location to everything inside it too.
pub fn Trove.file(edit self, document: Size, folder: Folder) {
  var pending: List<Location> = [Location { document, folder, inside: none }]
  while pending.pop() is some(location) {
    at = @locations.size
    @place(location)
    for id in reverse @documents[location.document].contents {
      pending.push(Location { document: id, folder, inside: at })
    }
  }
}

fn Trove.place(edit self, location: Location) {
  require location.document < @documents.size
  require if location.inside is some(outer) {
    outer < @locations.size and @locations[outer].folder == location.folder
  } else {
    true
  }

  @locations.push(location)
}

// The names that lead to a location, from its folder down to the file that holds it.
pub fn Trove.path_to(self, at: Size) -> List<Text> {
  location = @locations[at]
  outer = location.inside else return [location.folder.title]
  @path_to(outer) + [@documents[@locations[outer].document].name]
}
