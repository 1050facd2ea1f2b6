import locale
import time { Date }

// Every screen writes a dive day's date in this way.
pub fn written(date: Date) -> Text { locale.date(date, style: :long) }

// For a question, where going on would lose these booked or held days. It's blank if there are
// none.
pub fn unlogged_warning(verb: Str, dates: [Date]) -> Text {
  if dates.is_empty() { return "" }
  dive = if dates.size == 1 { "that dive" } else { "any of those dives" }
  "Going on {verb} {dates.map(written).join("; ")}. If {dive} was made, it should be logged first."
}
