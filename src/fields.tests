// Returns the line number, if there is one, and the message with which the text is refused.
pub fn refusal<T>(parse: fn(Str) -> T fails FileError, text: Str) -> Text {
  _ = parse(text) catch e {
    return if e.line_number is some(number) { "{number}: {e.message}" } else { e.message }
  }

  "accepted"
}

// Words are made of these, so that a # comes in every place.
table Piece | text: Str {
  letter    | "a"
  digit     | "1"
  equals    | "="
  hash      | "#"
  accent    | "é"
}

table Space | text: Str {
  one       | " "
  two       | "  "
  tab       | "\t"
  form_feed | "\u{c}"
}

data Word { first: Piece, others: List<Piece>, space_after: Space }
data Line { indent: Space?, words: List<Word>, comment: List<Word>? }

fn spelling(word: Word) -> Text {
  word.first.text + word.others.map(piece => piece.text).join("")
}

fn written(words: [Word]) -> Text {
  words.map(word => spelling(word) + word.space_after.text).join("")
}

test "each word before a comment is passed on whole, and nothing else is" (lines: List<Line>) {
  var text = "", expected = List<List<Text>>()
  for line in lines {
    words = line.words.filter(word => word.first is not :hash)
    comment = line.comment.map(note => "#{written(note)}") else ""
    text.add("{line.indent?.text else ""}{written(words)}{comment}\n")
    if not words.is_empty() { expected.push(words.map(spelling)) }
  }

  var passed = List<List<Text>>()
  each_line(text, (keyword, fields) => passed.push(["{keyword}"] + fields.map(field => "{field}")))
  expect passed == expected
}
