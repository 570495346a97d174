import ./searching
import ./words

// Some text, with the words that the current search finds in it highlighted.
pub view Marked(text: Str) {
  for at, piece in words.highlight(text, searching.current.query) key at {
    if piece.is_match { <mark>{piece.text}</mark> } else { {piece.text} }
  }
}
