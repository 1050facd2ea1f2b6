// What the expedition leader lists. A form shows the message that follows each `where`.

pub type Name = Text
  where not it.is_blank() and it.char_count() <= 60, "Enter a name of up to 60 characters."

pub type Description = Text where it.char_count() <= 300, "Keep this to 300 characters."
pub type Depth = Int where 1 <= it <= 11_000, "Enter a depth from 1 to 11,000 meters."
pub type BottomMinutes = Int where 30 <= it <= 720, "Enter from 30 to 720 minutes."

pub data SiteDetails {
  name: Name,
  description: Description,
  depth: Depth,
  bottom_minutes: BottomMinutes,
}

pub type TaskMinutes = Int where 1 <= it <= 720, "Enter from 1 to 720 minutes."

pub table TaskKind | label: Str {
  survey           | "Survey"
  sampling         | "Sampling"
  biology          | "Biology"
  instrument       | "Instrument"
}

pub data TaskDetails { name: Name, kind: TaskKind = :survey, minutes: TaskMinutes }
