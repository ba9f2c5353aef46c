// The name of a switch or an operator. Servers choose these and the report prints them, so a name
// can't hold anything that would forge a line or steer the terminal.
pub type Name = Text where is_name(it), "must be printable and not empty"

fn is_name(text: Str) -> Bool {
  not text.is_empty() and not text.chars.any(char => char.is_unsafe_to_print() or char < ' ')
}

test is_name {
  "Zürich 2"    => true
  ""            => false
  "a\nb"        => false
  "a\u{1b}[2Jb" => false
}
