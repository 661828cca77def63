// How dates and numbers are written, in the text and in the picture.
import time { Date }

pub fn signed(number: Int) -> Text {
  "{if number < 0 { "−" } else { "+" }}{number.abs().with_commas()}"
}

pub const weekday_names: [Str; 7] = ["Mon", "Tue", "Wed", "Thu", "Fri", "Sat", "Sun"]

pub fn month_name(date: Date) -> Text { time.month_names[date.month - 1].first_bytes(3) }

pub fn date_name(date: Date) -> Text { "{date.day} {month_name(date)} {date.year}" }

pub fn day_name(date: Date) -> Text { "{weekday_names[date.weekday() - 1]} {date_name(date)}" }
