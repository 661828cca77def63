import time { Date }

pub fn on(text: Str) -> Date { Date.parse(text) else panic("the test's date is valid") }

// Counts days from Monday 1 August 2022.
pub fn day(offset: Int) -> Date { Date.from_day_number(on("2022-08-01").day_number() + offset) }
