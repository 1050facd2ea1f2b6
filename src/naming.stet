// When two sites, two tasks or two people have the same name.
import unicode

// Case and spacing make no difference, since a page draws any run of spaces as one.
pub fn reads_the_same(one: Str, other: Str) -> Bool { key_of(one) == key_of(other) }

fn key_of(name: Str) -> Text { unicode.name_key(unicode.words(name).join(" ")) }
