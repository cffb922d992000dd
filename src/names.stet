// The names of athletes and of classes, and which of them are the same.
import unicode
import ./notation

// Two names are the same if their keys are. A key ignores case and invisible characters, such as
// the byte-order mark where two files were joined. An empty name has none.
pub fn key(name: Str) -> Text? {
  if name.is_empty() { return none }
  visible = unicode.split_where(name, char => notation.is_invisible(char))
  if visible.size == 1 { return without_case(name) }

  // Taking a character out can bring two spaces together.
  without_case(unicode.words(visible.join("")).join(" "))
}

// Turkish pairs i with İ and ı with I, and other languages pair i with I, so all four are one
// letter here. `name_key` leaves ı as it is, and turns İ into an i with a combining dot.
fn without_case(name: Str) -> Text {
  folded = unicode.name_key(name)
  if folded.is_ascii() { return folded }
  unicode.nfd(folded).replace("ı", "i").replace("i\u{307}", "i")
}
