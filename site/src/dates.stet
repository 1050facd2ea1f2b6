import locale
import time { Date }

// Every screen writes a dive day's date in this way.
pub fn written(date: Date) -> Text { locale.date(date, style: :long) }
