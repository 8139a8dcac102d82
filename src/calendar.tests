// Short ways to write dates in tests.
import time { Date, YearMonth }

pub fn day(text: Str) -> Date { Date.parse(text) else panic("a test's date is valid") }

pub fn month_of(text: Str) -> YearMonth {
  YearMonth.parse(text) else panic("a test's month is valid")
}
