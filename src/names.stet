// Reads the names of athletes and of classes, and says which of them are the same.
import unicode

// The name with its spacing tidied, or none if it isn't UTF-8 or shows nothing.
pub fn read(typed: [u8]) -> Text? {
  text = try typed.utf8()
  if shows_nothing(text) { none } else { tidy_spacing(text) }
}

// Whether the text has only spaces and characters with no width.
pub fn shows_nothing(text: Str) -> Bool {
  text.chars.all(char => char.is_space() or has_no_width(char))
}

// Whether the character doesn't even leave a gap, as a space does.
fn has_no_width(char: Char) -> Bool {
  unicode.is_default_ignorable(char) or (unicode.category(char) == :control and not char.is_space())
}

fn tidy_spacing(text: Str) -> Text { unicode.words(text).join(" ") }

// Two names from `read` are the same if their keys are. A key ignores case and characters with no
// width, such as the byte-order mark where two files were joined. An empty name has none.
pub fn key(name: Str) -> Text? {
  if name.is_empty() { return none }
  visible = unicode.split_where(name, char => has_no_width(char))
  if visible.size == 1 { return without_case(name) }

  // Taking a character out can bring two spaces together.
  without_case(tidy_spacing(visible.join("")))
}

// Turkish pairs i with İ and ı with I, and other languages pair i with I, so all four are one
// letter here. `name_key` leaves ı as it is, and turns İ into an i with a combining dot.
fn without_case(name: Str) -> Text {
  folded = unicode.name_key(name)
  if folded.is_ascii() { return folded }
  unicode.nfd(folded).replace("ı", "i").replace("i\u{307}", "i")
}
