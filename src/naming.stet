// When two sites, two tasks or two people have the same name.
import unicode

// Case and spacing make no difference, since a page draws any run of spaces as one, and a
// zero-width space or the like as nothing.
pub fn reads_the_same(one: Str, other: Str) -> Bool { key_of(one) == key_of(other) }

fn key_of(name: Str) -> Text {
  var drawn = ""
  for char in name.chars {
    if not unicode.is_default_ignorable(char) { drawn.push_char(char) }
  }

  unicode.name_key(unicode.words(drawn).join(" "))
}
