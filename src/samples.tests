// Short ways for tests to write values, lines and days.
import ./amendment { Line }
import ./days { Day, Span }
import ./values { Amount, Label, Value }

pub fn rate(name: Str, amount: Amount) -> Value {
  Value { label: Label { kind: :rate, name }, amount }
}

pub fn threshold(name: Str, amount: Amount) -> Value {
  Value { label: Label { kind: :threshold, name }, amount }
}

pub fn set(value: Value) -> Line { Line { label: value.label, action: :set(value.amount) } }

pub fn day(date: Str) -> Day { days.read(date) else panic("{date} isn't a date") }

pub fn span(first: Str, last: Str) -> Span { Span { first: day(first), last: day(last) } }
