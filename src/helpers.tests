// Short ways for tests to write dates and changes.
import time { Date, YearMonth }
import ./household { Change }
import ./programs { Fact }

// `text` is a month and a day of 2026, as in "03-15".
pub fn day(text: Str) -> Date { Date.read("2026-{text}") else panic("that isn't a date") }

pub fn month(number: Int) -> YearMonth { YearMonth { year: 2026, month: number } }

pub fn change_to(
  fact: Str,
  value: Fact,
  happened: Str,
  reported: Str,
  processed: Str? = none,
) -> Change {
  Change {
    fact,
    value,
    happened: day(happened),
    reported: day(reported),
    processed: processed.map(text => day(text)),
  }
}

pub fn earnings(value: Fact, happened: Str, reported: Str, processed: Str? = none) -> Change {
  change_to("earnings", value, happened, reported, processed)
}
