import ./grammar { Piece }

// A piece of a line that knows where it starts. Columns count characters, from 1.
pub data Span { text: Str, column: Int = 1 }

const blanks = ascii_set(" \t")

// The span, as the grammar sees it.
pub spec fn Span.piece(self) -> Piece { Piece { text: @text.bytes, column: @column } }

// The column just after the last character.
pub fn Span.end(self) -> Int { @column + @text.char_count() }

// Splits at the first `separator`, if there is one.
pub fn Span.cut(self, separator: Ascii) -> (Span, Span?) {
  claim result.0.piece() == @piece().cut(separator).0
  claim result.1?.piece() == @piece().cut(separator).1

  (text, rest) = @text.cut(separator)
  before = Span { text, column: @column }
  after = rest else return (before, none)
  (before, Span { text: after, column: before.end() + 1 })
}

// Splits at each of the separators, and keeps the empty pieces.
pub fn Span.split(self, separators: AsciiSet) -> List<Span> {
  claim result.map(span => span.piece()) == @piece().split(separators)

  var pieces = List<Span>(), column = @column
  parts = @text.split_in(separators)
  spec expected = grammar.parts_between(@text, separators)
  prove parts == expected
  for at, text in parts {
    invariant column == @column + grammar.width(expected[..at])
    invariant pieces.size == at
    invariant every done in 0..at { pieces[done].piece() == @piece().split(separators)[done] }

    piece = Span { text, column }
    pieces.push(piece)
    column = piece.end() + 1
  }

  pieces
}

pub fn Span.words(self) -> List<Span> {
  claim result.map(span => span.piece()) == @piece().words()

  @split(blanks).filter(piece => not piece.text.is_empty())
}

test "pieces keep their columns, counted in characters" {
  (name, some(rest)) = Span { text: "Zoë:  a\tbc>>d" }.cut(':') else panic("there's a colon")
  expect name.end() == 4
  expect rest.words() == [Span { text: "a", column: 7 }, Span { text: "bc>>d", column: 9 }]
  expect rest.words()[1].split(">").map(piece => piece.column) == [9, 12, 13]
}
