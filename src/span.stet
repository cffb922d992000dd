// A piece of a line that knows where it starts. Columns count characters, from 1.
pub data Span { text: Str, column: Int = 1 }

const blanks = ascii_set(" \t")

// The column just after the last character.
pub fn Span.end(self) -> Int { @column + @text.char_count() }

// Splits at the first `separator`, if there is one.
pub fn Span.cut(self, separator: Ascii) -> (Span, Span?) {
  (text, rest) = @text.cut(separator)
  before = Span { text, column: @column }
  after = rest else return (before, none)
  (before, Span { text: after, column: before.end() + 1 })
}

// Splits at each of the separators, and keeps the empty pieces.
pub fn Span.split(self, separators: AsciiSet) -> List<Span> {
  var pieces = List<Span>(), column = @column
  for text in @text.split_in(separators) {
    piece = Span { text, column }
    pieces.push(piece)
    column = piece.end() + 1
  }

  pieces
}

pub fn Span.words(self) -> List<Span> { @split(blanks).filter(piece => not piece.text.is_empty()) }

test "pieces keep their columns, counted in characters" {
  (name, some(rest)) = Span { text: "Zoë:  a\tbc>>d" }.cut(':') else panic("there's a colon")
  expect name.end() == 4
  expect rest.words() == [Span { text: "a", column: 7 }, Span { text: "bc>>d", column: 9 }]
  expect rest.words()[1].split(">").map(piece => piece.column) == [9, 12, 13]
}
