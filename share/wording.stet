// Wording that the page and the server's refusals share.

pub fn duration(minutes: Int) -> Text {
  match (minutes / 60, minutes % 60) {
    (0, rest) => "{rest} min"
    (hours, 0) => "{hours} h"
    (hours, rest) => "{hours} h {rest} min"
  }
}

expect [0, 59, 60, 135].map(duration) == ["0 min", "59 min", "1 h", "2 h 15 min"]

// The time since landing on the bottom.
pub fn clock(minutes: Int) -> Text { "{minutes / 60}:{(minutes % 60).zero_pad(2)}" }

// A short name, for a label that has little room. It's the whole name if the short one could be
// taken for the other scientist's.
pub fn first_name(name: Str, beside: Str = "You") -> Text {
  if first_word(name) == first_word(beside) { name } else { first_word(name) }
}

// A title such as "Dr." is passed over.
fn first_word(name: Str) -> Text {
  for word in name.words() {
    if not word.ends_with(".") { return word }
  }

  name
}

expect first_name("Dr. Ana Colaço") == "Ana"
expect first_name("J. R.") == "J. R."
