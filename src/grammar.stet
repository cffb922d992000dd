// The notation of README.md, as a specification. Only claims use this, and it calls none of the
// code that reads a card.

// Some bytes of a line, and the column of the first.
pub spec data Piece { text: List<u8>, column: Int }

pub spec fn Piece.end(self) -> Int { @column + @text.char_count() }

// What's before the first separator, and what's after it if there is one.
pub spec fn Piece.cut(self, separator: u8) -> (Piece, Piece?) {
  (text, rest) = @text.cut(separator)
  before = Piece { text, column: @column }
  after = rest else return (before, none)
  (before, Piece { text: after, column: before.end() + 1 })
}

// What's between the separators. Each starts after all the earlier ones, and their separators.
pub spec fn Piece.split(self, separators: AsciiSet) -> List<Piece> {
  parts = parts_between(@text, separators)
  range_list(0, parts.size).map(at => Piece {
    text: parts.get(at) else [],
    column: @column + width(parts.first_items(max(at, 0))),
  })
}

pub spec fn parts_between(text: [u8], separators: AsciiSet) -> List<List<u8>> {
  decreases text.size

  end = text.find_in_or_end(separators)
  [text[..end]] + if end < text.size { parts_between(text[end + 1..], separators) } else { [] }
}

// The columns that the parts take, with a separator after each.
pub spec fn width(parts: [List<u8>]) -> Int { parts.sum(part => part.char_count() + 1) }

const blanks = ascii_set(" \t")

pub spec fn Piece.words(self) -> List<Piece> { @split(blanks).filter(piece => piece.text.size > 0) }
