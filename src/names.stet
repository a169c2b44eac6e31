// Names that people type, which match whatever their capitals and spacing.
import unicode
import ./problem { expected }

pub data Name { text: Text, key: Text }

// `what` describes the name, for the message if it's refused.
pub fn read(text: Str, what: Str) -> Name {
  tidy = unicode.trim(text.replace("\u{a0}", " ")).words().list().join(" ")
  if tidy.is_empty() or tidy.char_list().any(c => c.is_unsafe_to_print()) {
    fail expected(what, text)
  }

  Name { text: tidy, key: unicode.name_key(tidy) }
}

test "capitals and spacing don't count, but the rest of a name does" {
  key = read("Óleos do Sul", "a name").key
  expect read(" ÓLEOS  do\u{a0}sul ", "a name").key == key
  expect read("Óleos do Sul SA", "a name").key != key
}
