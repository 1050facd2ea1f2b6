// How every screen names a pair.
import ../../share/wording { first_name }
import ../../src/dives { Dive }

// As in "Ann Lee and Bo Chen".
pub fn together(names: [Text]) -> Text { names.join(" and ") }

pub fn names_of(dive: Dive) -> Text { together([dive.first.name, dive.second.name]) }

// What a plan's lanes and tasks call its first and second scientists.
pub data Labels { first: Text, second: Text }

// For a plan that's shown to the whole team.
pub fn labels_of(first: Str, second: Str) -> Labels {
  Labels { first: first_name(first, beside: second), second: first_name(second, beside: first) }
}

// For the viewer's own plan.
pub fn you_and(partner_name: Str) -> Labels {
  Labels { first: "You", second: first_name(partner_name) }
}
