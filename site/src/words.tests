const marks: List<Text> = [",", ".", " ", "\u{a0}", "\u{202f}"]

fn spellings(sum: Size) -> List<Text> {
  (marks + [""]).map(mark => Int(sum).with_commas().replace(",", mark))
}

fn marked(text: Str, query: Str) -> List<Text> {
  highlight(text, query).filter(piece => piece.is_match).map(piece => copy piece.text)
}

test "a sum finds and marks just the sums that it begins, however either is grouped" (
  paid: Size,
  other: Size,
) {
  for asked in [paid, paid / 10, paid / 1000, paid % 1000, other] {
    is_start = "{paid}".starts_with("{asked}")
    for written in spellings(paid) {
      text = "A fee of €{written}. Pay it."
      for query in spellings(asked) {
        expect matches(normalize(text), terms(query)) == is_start
        expect marked(text, query) == if is_start { [written] } else { [] }
      }
    }
  }
}

test "a number is read from the left, for as long as its mark stays the same" {
  expect normalize("1,234,567") == " 1234567"
  expect normalize("480,000.50") == " 480000 50" and normalize("480.000,50") == " 480000 50"
  expect normalize("1,234.567") == " 1234 567"
  expect normalize("1,234.567,890") == " 1234 567890"
  expect normalize("1,234,5678") == " 1234 5678"
  expect normalize("2016,123,456") == " 2016 123456"
  expect normalize("12 1,250 and 174 667") == " 12 1250 and 174667"
  expect marked("1,234.567,890", "567") == ["567,890"]
}

test "the three spaces are one mark, and digits may be of any script" {
  for written in ["1 234\u{a0}567\u{202f}890", "１,２３４,５６７,８９０", "١.٢٣٤.٥٦٧.٨٩٠"] {
    expect normalize(written) == " 1234567890"
    expect marked(written, "1234") == [written]
  }
}

test "words that aren't a number's groups stay apart" {
  for text in ["12,5", "1,23", "1,2345", "2016,123", "a1,234", "1,234a", "1,23a"] {
    for mark in marks {
      expect normalize(text.replace(",", mark)) == " {text.replace(",", " ")}"
    }
  }
}

test "anything but a single mark parts two groups" {
  for between in [", ", "-", "  ", ",,", "’", "\n", "\t", "\u{2009}", "\u{3000}", "，", "．"] {
    expect normalize("480{between}000") == " 480 000"
    expect marked("480{between}000", "480") == ["480"]
  }
}
