// Makes up the records of a shipping company. The same seed always gives the same trove.
import random
import ./folders { Folder, Language }
import ./phrases { Phrase }
import ./trove { Damage, Document, Kind, Trove }

const beyond_repair = 99

type Inventor {
  rng: random.Rng,
  made: Trove,
  folder: Folder = :chairman,
  // The files that later ones may be duplicates of.
  passed_around: List<Size> = [],
  // How many times each name has been drawn.
  name_counts: Map<Text, Int> = Map(),
}

pub fn trove(seed: Int) -> Trove {
  var inventor = Inventor { rng: random.new(seed), made: Trove() }
  for folder in Folder.all {
    inventor.folder = folder
    for id in inventor.folder_contents() { inventor.made.file(id, folder) }
  }

  inventor.plant_secrets()
  inventor.made
}

// Each family has its own habits, which is what lets the estimate learn from similar folders.
fn Inventor.folder_contents(edit self) -> List<Size> {
  match @folder.family {
    :mail => @several(:mailbox, 4, 5)
    :paper => @several(:archive, 5, 7) + @several(:scan, 4, 12)
    :drive => @several(:archive, 9, 13) + @several(:letter, 20, 35) + @several(:sheet, 10, 25)
    :backup => @several(:disk, 3, 4)
  }
}

fn Inventor.contents_of(edit self, kind: Kind) -> List<Size> {
  match (kind, @folder.family) {
    (:disk, _) => @several(:mailbox, 1, 2) + @several(:archive, 1, 3) + @attachments(6, 14)
    (:mailbox, :mail) => @several(:email, 22, 46)
    (:mailbox, _) => @several(:email, 10, 26)
    (:email, _) if @rng.chance(0.06) => @several(:archive, 1, 1)
    (:email, _) if @rng.chance(0.4) => @attachments(1, 2)
    (:archive, :paper) => @several(:scan, 22, 46)
    (:archive, :drive) => @attachments(5, 18)
    (:archive, _) => @attachments(2, 7)
    else => []
  }
}

fn Inventor.attachments(edit self, least: Int, most: Int) -> List<Size> {
  var ids = List<Size>()
  for _ in 0..@rng.between(least, most) {
    kind = @pick([Kind.letter, :letter, :sheet, :scan])
    @add_file(edit ids, kind)
  }

  ids
}

fn Inventor.several(edit self, kind: Kind, least: Int, most: Int) -> List<Size> {
  var ids = List<Size>()
  for _ in 0..@rng.between(least, most) { @add_file(edit ids, kind) }
  ids
}

// Two copies never lie side by side, where their paths would be the same.
fn Inventor.add_file(edit self, edit ids: List<Size>, kind: Kind) {
  id = @new_or_duplicate(kind)
  if not ids.has(id) { ids.push(id) }
}

fn Inventor.new_or_duplicate(edit self, kind: Kind) -> Size {
  if kind is :disk | :mailbox | :email { return @new_document(kind) }
  if @rng.chance(0.14) and @folder.family != :paper {
    earlier = @passed_around.filter(id => @made.documents[id].kind == kind)
    if @rng.choice(earlier) is some(id) { return id }
  }

  id = @new_document(kind)

  // Only some files get passed around, so those can end up with many copies.
  if @rng.chance(0.2) { @passed_around.push(id) }
  id
}

fn Inventor.new_document(edit self, kind: Kind) -> Size {
  has_words = kind.has_pages()
  language = if has_words and @rng.chance(0.85) { @folder.language } else { Language.english }
  (english, original) = if has_words { @prose(language) } else { ("", "") }
  document = Document {
    name: @numbered(@file_name(kind, language)),
    kind,
    language,
    pages: if kind is :scan | :letter { @rng.between(1, 3) } else { 1 },
    english,
    original: if language == :english { "" } else { original },
    damage: @damage(kind),
    contents: @contents_of(kind),
  }

  @made.add(document)
}

fn Inventor.damage(edit self, kind: Kind) -> Damage? {
  failures = @pick([1, 1, 1, 2, beyond_repair])
  match kind {
    :archive if @rng.chance(0.06) => Damage { stage: :open, failures }
    :scan if @rng.chance(0.03) => Damage { stage: :scan, failures }
    :sheet if @rng.chance(0.015) => Damage { stage: :index, failures }
    else => none
  }
}

fn Inventor.file_name(edit self, kind: Kind, language: Language) -> Text {
  topic = @pick(phrases.topics)[Int(language)]
  person = @pick(phrases.people)
  year = @rng.between(2011, 2024)
  number = @rng.between(100, 999)
  match kind {
    :disk => "{person}-{number}.img"
    :mailbox => "{person}-{year}.mbox"
    :email => "Re {topic} {number}.eml"
    :archive => "{topic}-{year}-{number}.zip"
    :scan => "scan-{year}-{number}.tif"
    :letter => "{topic}-{number}.pdf"
    :sheet => "{topic}-{number}.xlsx"
  }
}

// No two documents have the same name, since a copy of either could come to lie beside the other.
fn Inventor.numbered(edit self, name: Str) -> Text {
  edit count = @name_counts.get_or_insert(name, 0)
  count += 1
  if count == 1 { name } else { name.replace(".", " ({count}).") }
}

// Returns the same few sentences in English and in the document's own language.
fn Inventor.prose(edit self, language: Language) -> (Text, Text) {
  var chosen: List<Phrase> = @rng.sample(phrases.routine, 2)
  if @rng.chance(0.04) { chosen.insert(1, @pick(phrases.leads)) }
  (ship, port) = (@pick(phrases.ships), @pick(phrases.ports))
  sum = "{@rng.between(12, 990)}00"
  (write(chosen, :english, ship, port, sum), write(chosen, language, ship, port, sum))
}

fn write(chosen: [Phrase], language: Language, ship: Str, port: Str, sum: Str) -> Text {
  text = chosen.map(phrase => copy phrase[Int(language)]).join(" ")
  text.replace("SHIP", ship).replace("PORT", port).replace("SUM", sum)
}

// Every trove has one story that only a retry can reach, and one that no search will ever see.
fn Inventor.plant_secrets(edit self) {
  memo = @made.add(Document {
    name: "eyes-only.pdf",
    kind: :letter,
    english: "Project Nightjar moves the pension fund offshore. It must never appear in the accounts.",
  })

  locked = @made.add(Document {
    name: "holiday-photos.zip",
    kind: :archive,
    damage: Damage { stage: :open, failures: 2 },
    contents: [memo],
  })

  ruined = @made.add(Document {
    name: "scan-1998-004.tif",
    kind: :scan,
    english: "Senator Quill has agreed to the terms, and asks that nothing be put in writing.",
    damage: Damage { stage: :scan, failures: beyond_repair },
  })

  @made.file(locked, :legal)
  @made.file(ruined, :panama_notary)
}

fn Inventor.pick<T: Copy>(edit self, choices: [T]) -> T {
  @rng.choice(choices) else panic("there's always something to choose from")
}
