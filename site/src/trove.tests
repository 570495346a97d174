import ./practice

fn paths_of(trove: Trove, name: Str) -> List<Text> {
  var paths = List<Text>()
  for at, location in trove.locations {
    if trove.documents[location.document].name == name { paths.push(trove.path_to(at).join(" > ")) }
  }

  paths
}

test "a duplicated zip file gives its contents a location in both places" {
  trove = practice.trove()
  expect (trove.documents.size, trove.locations.size) == (14, 18)
  expect paths_of(trove, "ledger.xlsx") == [
    "Chairman’s mail > voss.mbox > The consultant.eml > payments.zip",
    "Finance drive > payments.zip",
  ]
}

test "a document only takes time at the stages that it needs" {
  scan = Document { name: "a", kind: :scan, language: :french, pages: 3 }
  mailbox = Document { name: "b", kind: :mailbox }
  expect Stage.all.map(stage => scan.minutes_at(stage)) == [0, 6, 3, 1]
  expect Stage.all.map(stage => mailbox.minutes_at(stage)) == [8, 0, 0, 1]
}

test "a file that's held twice by one container, and again beside it, has three locations" {
  var made = Trove()
  memo = made.add(Document { name: "memo.pdf", kind: :letter })
  zip = made.add(Document { name: "a.zip", kind: :archive, contents: [memo, memo] })
  made.file(made.add(Document { name: "b.eml", kind: :email, contents: [zip, memo] }), :legal)
  expect paths_of(made, "memo.pdf")
    == ["Legal drive > b.eml > a.zip", "Legal drive > b.eml > a.zip", "Legal drive > b.eml"]
}

type Word = the | reef | sludge | night | recif
type Sentence = List<Word> where 1 <= it.size <= 3
type Sentences = List<Sentence> where it.size <= 3

fn prose(sentences: [Sentence]) -> Text {
  sentences.map(sentence => "{sentence.map(word => Text(word.name)).join(" ")}.").join(" ")
}

test "an excerpt shows each of the query's words that the text has, and only quotes the text" (
  english: Sentences,
  original: Sentences,
  query: Sentence,
) {
  document = Document {
    name: "",
    kind: :letter,
    english: prose(english),
    original: prose(original),
  }

  excerpt = document.excerpt(prose([query]))
  for word in query {
    expect excerpt.contains(word.name) == (english + original).any(sentence => sentence.has(word))
  }

  for part in excerpt.split_text(" … ") {
    expect document.english.contains(part) or document.original.contains(part)
  }
}

test "a number doesn't run on from a name into the text, or from the text into the original" {
  document = Document { name: "box 12", kind: :letter, english: "345 of 6", original: "789 de 6" }
  expect document.words() == " box 12 345 of 6 789 de 6"
}
