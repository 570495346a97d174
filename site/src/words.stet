// What it means for a query to match some text. Case, accents, punctuation and signs are ignored,
// and each of the query's words has to begin some word of the text. A number that's written in
// groups, such as 480,000, is one word, made of its digits alone.
import text_search
import unicode

// Returns the text's words, each with a space before it.
pub fn normalize(text: Str) -> Text { terms(text).join("") }

// Each term keeps its leading space, so that "port" doesn't match "report".
pub fn terms(query: Str) -> List<Text> {
  runs(fold(query)).filter(run => run.is_word).map(run => term_for(run.text))
}

// Folding would turn a full-width space, comma or full stop into a mark that groups a number.
fn fold(text: Str) -> Text {
  text_search.fold(text.replace("\u{3000}", "-").replace("，", "-").replace("．", "-"))
}

// The word has been folded, so its digits and its spaces are the ordinary ones.
fn term_for(word: Str) -> Text {
  if not word[0].is_digit() { return " {word}" }
  " {word.replace(",", "").replace(".", "").replace(" ", "")}"
}

pub fn matches(normalized: Str, wanted: [Text]) -> Bool {
  not wanted.is_empty() and wanted.all(term => normalized.contains(term))
}

// Picks sentences until they show each of the query's words that the text has. The one that shows
// the most comes first, and a tie goes to the earlier one.
pub fn sentences_with(text: Str, query: Str) -> List<Text> {
  sentences = text.replace(". ", ".\n").lines().map(sentence => Text(sentence))
  var unshown = terms(query), chosen = List<Text>()
  while sentences.min_by(sentence => missing_from(sentence, unshown).size) is some(best) {
    rest = missing_from(best, unshown)
    if rest.size == unshown.size { break }
    chosen.push(best)
    unshown = rest
  }

  chosen
}

fn missing_from(sentence: Str, wanted: [Text]) -> List<Text> {
  normalized = normalize(sentence)
  wanted.filter(term => not normalized.contains(term))
}

// A word, or what lies between two words.
type Run { text: Text, is_word: Bool }

// A number's first group takes in its marks and its other groups.
fn runs(text: Str) -> List<Run> {
  var found = plain_runs(text), at = 0
  while at < found.size {
    end = at + 1 + 2 * further_groups(found[at..])
    for later in at + 1..end {
      part = replace(edit found[later].text, "")
      found[at].text.add(part)
    }

    at = end
  }

  found.retain(run => not run.text.is_empty())
  found
}

// Cuts the text at every mark, even one that's inside a number.
fn plain_runs(text: Str) -> List<Run> {
  var found = List<Run>()
  for c in text.chars {
    is_word = is_in_word(c)
    if found.last()?.is_word != is_word { found.push(Run { text: "", is_word }) }
    found[found.size - 1].text.push_char(c)
  }

  found
}

// An invisible mark, such as the one that follows an emoji, would otherwise be a word by itself.
fn is_in_word(c: Char) -> Bool {
  unicode.is_word_char(c) and not unicode.is_default_ignorable(c)
}

// How many more groups follow the first of these runs, if it begins a number.
fn further_groups(parts: [Run]) -> Int {
  if digit_count(parts[0].text) is not some(1..=3) { return 0 }
  var count = 0
  while parts[1 + 2 * count..] is [between, group, ..] {
    mark = between.mark() else break
    if parts[1].mark() != mark or digit_count(group.text) != 3 { break }
    count += 1
  }

  count
}

// It's none if the text has anything but digits.
fn digit_count(text: Str) -> Int? {
  for c in text.chars {
    if not unicode.is_digit(c) { return none }
  }

  text.char_count()
}

// What may stand between the groups of a number.
type Mark = comma | full_stop | space

table mark_of(c: Char) -> Mark? {
  ','                           => :comma
  '.'                           => :full_stop
  ' ' or '\u{a0}' or '\u{202f}' => :space
  else                          => none
}

fn Run.mark(self) -> Mark? {
  [c] = @text.char_list() else return none
  mark_of(c)
}

pub data Piece { text: Text, is_match: Bool }

// Cuts the text into pieces, so that the words which the query finds can be highlighted.
pub fn highlight(text: Str, query: Str) -> List<Piece> {
  wanted = terms(query)
  var pieces = List<Piece>()
  for run in runs(text) {
    word = normalize(run.text)
    is_match = wanted.any(term => word.starts_with(term))
    if pieces.last()?.is_match != is_match { pieces.push(Piece { text: "", is_match }) }
    pieces[pieces.size - 1].text.add(run.text)
  }

  pieces
}

test "words match at their start, in any order, whatever their case and accents" {
  text = normalize("L’équipage du report-12.pdf")
  for query in ["EQUIPAGE", "pdf équi", "“report” 12"] { expect matches(text, terms(query)) }
  for query in ["port", "equipage cargo", "", " ?! "] { expect not matches(text, terms(query)) }
}

test "highlighting marks whole words" {
  pieces = highlight("Le récif, les récifs.", "recif")
  expect pieces.filter(piece => piece.is_match).map(piece => copy piece.text) == ["récif", "récifs"]
}

test "highlighting loses none of the text" (text: Text, query: Text) {
  expect highlight(text, query).map(piece => copy piece.text).join("") == text
}
