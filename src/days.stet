// The calendar, which runs from 0000-01-01 to 9999-12-31.
import time

// Days are counted, and not kept as dates, so that the day after another is `day + 1`.
pub type Day = time.DayNumber

pub const first_day = -719_528
pub const last_day = 2_932_896

pub fn read(date: Str) -> Day? { (try time.Date.parse(date)).day_number() }

pub fn text(day: Day) -> Text { "{time.Date.from_day_number(day)}" }

// A publication's folder is found under its own date, and no other name is taken for that date.
pub proof fn each_day_has_one_name(day: Day, name: Str) {
  claim (read(name) == day) == (name == text(day))
}

// A run of days, which includes both of its ends.
pub data Span { first: Day, last: Day } where first <= last

// Returns none if there are no such days.
pub fn Span.of(first: Int, last: Int) -> Span? {
  if first_day <= first <= last <= last_day { Span { first, last } } else { none }
}

pub fn Span.has(self, day: Int) -> Bool { @first <= day <= @last }

Span is Shown {
  fn text(self) -> Text { "{text(@first)} to {text(@last)}" }
}

expect text(first_day) == "0000-01-01" and text(last_day) == "9999-12-31"
expect read("2024-02-29") == 19_782 and read("2025-02-29") is none
