import ./samples { day, rate, set, span, threshold }
import ./values { Amount }

fn period(first: Str, last: Str, basic: Amount) -> Period {
  Period { span: span(first, last), values: [rate("basic", basic)] }
}

test "periods are sorted, and each day finds its own" {
  early = period("0000-01-01", "2024-02-29", 20)
  late = period("2024-03-01", "9999-12-31", 21)
  timeline = Timeline.of([late, early])
  expect timeline.periods == [early, late]
  expect timeline.period_on(day(each("0000-01-01", "2024-02-29"))) == early
  expect timeline.period_on(day(each("2024-03-01", "9999-12-31"))) == late
}

test "neighbors that say the same become one period" {
  timeline =
    Timeline.of([period("0000-01-01", "2024-02-29", 20), period("2024-03-01", "9999-12-31", 20)])
  expect timeline.periods == [period("0000-01-01", "9999-12-31", 20)]
}

fn flaw(periods: [Period]) -> Text {
  _ = Timeline.of(periods) catch e { return "{e}" }
  "none"
}

test "a gap is refused at the start, in the middle and at the end" {
  expect flaw([]) == "no period covers 0000-01-01 to 9999-12-31"
  expect flaw([period("0000-01-02", "9999-12-31", 20)])
    == "no period covers 0000-01-01 to 0000-01-01"
  expect flaw([period("0000-01-01", "9999-12-30", 20)])
    == "no period covers 9999-12-31 to 9999-12-31"
  expect flaw([period("0000-01-01", "2024-02-28", 20), period("2024-03-01", "9999-12-31", 21)])
    == "no period covers 2024-02-29 to 2024-02-29"
}

test "an overlap is refused, even if both periods say the same" {
  expect flaw([period("0000-01-01", "2024-03-01", 20), period("2024-03-01", "9999-12-31", 20)])
    == "more than one period covers 2024-03-01 to 2024-03-01"
  expect flaw([period("0000-01-01", "9999-12-31", 20), period("2024-03-01", "2024-03-31", 21)])
    == "more than one period covers 2024-03-01 to 2024-03-31"
}

test "periods may list different names, and the first change of names is found" {
  early = period("0000-01-01", "2023-12-31", 20)
  middle = period("2024-01-01", "2024-02-29", 21)
  late = Period { span: span("2024-03-01", "9999-12-31"), values: [rate("higher", 40)] }
  expect Timeline.of([late, early, middle]).find_change_of_names() == (middle.span, late.span)
  expect Timeline.of([early, period("2024-01-01", "9999-12-31", 21)]).find_change_of_names() is none
}

fn plain(dates: Span, values: [Value]) -> Amendment { Amendment.of(dates, values.map(set)) }

test "an amendment that cuts across periods splits the outer two, and merges what's now the same" {
  timeline = Timeline.of([
    period("0000-01-01", "2023-12-31", 20),
    period("2024-01-01", "2024-12-31", 21),
    period("2025-01-01", "9999-12-31", 22),
  ])
  amendment = plain(span("2023-07-01", "2025-06-30"), [rate("basic", 15)])
  expect timeline.amended(amendment).periods == [
    period("0000-01-01", "2023-06-30", 20),
    period("2023-07-01", "2025-06-30", 15),
    period("2025-07-01", "9999-12-31", 22),
  ]
}

test "an amendment can change just the calendar's first or last day" {
  timeline = Timeline.of([period("0000-01-01", "9999-12-31", 20)])
  expect timeline.amended(plain(span("0000-01-01", "0000-01-01"), [rate("basic", 1)])).periods
    == [period("0000-01-01", "0000-01-01", 1), period("0000-01-02", "9999-12-31", 20)]
  expect timeline.amended(plain(span("9999-12-31", "9999-12-31"), [rate("basic", 1)])).periods
    == [period("0000-01-01", "9999-12-30", 20), period("9999-12-31", "9999-12-31", 1)]
}

test "a misspelled name is refused, and so is a rate that's called a threshold" {
  timeline = Timeline.of([period("0000-01-01", "9999-12-31", 20)])
  unknown = each(rate("basik", 1), threshold("basic", 1))
  expect timeline.amended(plain(span("2024-01-01", "2024-01-01"), [
    rate("basic", 1),
    unknown,
  ])) fails Misfit {
    line_index: 1,
    label: unknown.label,
    obstacle: :not_in_force,
    day: day("2024-01-01"),
  }
}

test "of several amendments the last one wins, and the first with an unknown name is reported" {
  timeline = Timeline.of([period("0000-01-01", "9999-12-31", 20)])
  (wide, narrow) = (period("0000-01-01", "2024-12-31", 1), period("2024-01-01", "2024-12-31", 2))
  rest = period("2025-01-01", "9999-12-31", 20)
  (to_wide, to_narrow) = (plain(wide.span, wide.values), plain(narrow.span, narrow.values))
  expect timeline.amended_by([]) == timeline
  expect timeline.amended_by([to_narrow, to_wide]).periods == [wide, rest]
  expect timeline.amended_by([to_wide, to_narrow]).periods
    == [period("0000-01-01", "2023-12-31", 1), narrow, rest]

  typo = plain(wide.span, [rate("basik", 1)])
  expect timeline.amended_by([to_wide, typo, typo]) fails MisfitInAmendment {
    amendment_index: 1,
    ..,
  }
}

// The model has a row for each of ten days. The first and the last stand for the rest of the
// calendar.
type InnerDay = Int where 1 <= it <= 8
type Choice = Int where 0 <= it <= 2
data Step { one_end: InnerDay, other_end: InnerDay, a: Choice?, b: Choice? }

fn rates(a: Int?, b: Int?) -> List<Value> {
  var values = List<Value>()
  if a is some(units) { values.push(rate("a", Amount.units(units))) }
  if b is some(units) { values.push(rate("b", Amount.units(units))) }
  values
}

test "amendments agree with a table of days, and leave as few periods as they can" (
  steps: List<Step>,
) {
  var timeline =
    Timeline.of([Period { span: span("0000-01-01", "9999-12-31"), values: rates(0, 0) }])
  var rows = List.filled(10, (0, 0))
  for step in steps {
    (first, last) = (min(step.one_end, step.other_end), max(step.one_end, step.other_end))
    timeline = timeline.amended(plain(Span { first, last }, rates(step.a, step.b)))
    for at in first..=last { rows[at] = (step.a else rows[at].0, step.b else rows[at].1) }

    for at, (a, b) in rows { expect timeline.period_on(at).values == rates(a, b) }
    expect timeline.periods.size == rows.chunks_by(row => row).size
  }
}
