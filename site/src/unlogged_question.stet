// The question before a change that could lose a booked or held day, whose dive may have been made.
import time { Date }
import widgets/dialog
import ../../src/unlogged { Cause }
import ./dates { written }

// Returns the dates that it named, which the change has to bring, or none if the person backs out.
// `detail` is what else the change does. If there's none, and no day would be lost, it doesn't ask.
pub fn confirm_losing(cause: Cause, title: Str, accept: Str, detail: Str? = none) -> List<Date>? {
  dates = await Server.unlogged.dates(cause)
  var paragraphs = List<Text>()
  if detail is some(text) { paragraphs.push(text) }
  if not dates.is_empty() { paragraphs.push(warning(cause, dates)) }
  if paragraphs.is_empty() { return dates }

  is_sure = await dialog.confirm(
    title,
    detail: paragraphs.join("\n\n"),
    accept: accept,
    is_destructive: true,
  )

  if is_sure { dates } else { none }
}

fn warning(cause: Cause, dates: [Date]) -> Text {
  verb = if cause is :removing(_) { "removes the booking for" } else { "frees" }
  dive = if dates.size == 1 { "that dive" } else { "any of those dives" }
  "Going on {verb} {dates.map(written).join("; ")}. If {dive} was made, it should be logged first."
}
