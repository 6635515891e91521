import ./samples { day, rate, span }
import ./values { Amount }

fn period(first: Str, last: Str, basic: Amount) -> Period {
  Period { span: span(first, last), values: [rate("basic", basic)] }
}

test "periods are sorted, and each day finds its own" {
  early = period("0000-01-01", "2024-02-29", 20)
  late = period("2024-03-01", "9999-12-31", 21)
  timeline = Timeline.of([late, early])
  expect timeline.periods == [early, late]
  expect timeline.period_on(day(each("0000-01-01", "2024-02-29"))) == early
  expect timeline.period_on(day(each("2024-03-01", "9999-12-31"))) == late
}

test "neighbors that say the same become one period" {
  timeline =
    Timeline.of([period("0000-01-01", "2024-02-29", 20), period("2024-03-01", "9999-12-31", 20)])
  expect timeline.periods == [period("0000-01-01", "9999-12-31", 20)]
}

fn flaw(periods: [Period]) -> Text {
  _ = Timeline.of(periods) catch e { return "{e}" }
  "none"
}

test "a gap is refused at the start, in the middle and at the end" {
  expect flaw([]) == "no period covers 0000-01-01 to 9999-12-31"
  expect flaw([period("0000-01-02", "9999-12-31", 20)])
    == "no period covers 0000-01-01 to 0000-01-01"
  expect flaw([period("0000-01-01", "9999-12-30", 20)])
    == "no period covers 9999-12-31 to 9999-12-31"
  expect flaw([period("0000-01-01", "2024-02-28", 20), period("2024-03-01", "9999-12-31", 21)])
    == "no period covers 2024-02-29 to 2024-02-29"
}

test "an overlap is refused, even if both periods say the same" {
  expect flaw([period("0000-01-01", "2024-03-01", 20), period("2024-03-01", "9999-12-31", 20)])
    == "more than one period covers 2024-03-01 to 2024-03-01"
  expect flaw([period("0000-01-01", "9999-12-31", 20), period("2024-03-01", "2024-03-31", 21)])
    == "more than one period covers 2024-03-01 to 2024-03-31"
}

test "every period lists the same names" {
  other = Period { span: span("2024-03-01", "9999-12-31"), values: [rate("higher", 40)] }
  expect Timeline.of([period("0000-01-01", "2024-02-29", 20), other]) fails :different_labels(_, _)
}
