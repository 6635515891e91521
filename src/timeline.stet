// Periods that cover the whole calendar, and the values that apply in each.
import ./days { Day, Span, first_day, last_day }
import ./values { Value, have_same_labels }

pub data Period { span: Span, values: List<Value> }

pub type Timeline { pub readonly periods: List<Period> }
  claim ends_before(@periods, last_day + 1)

// Whether the periods run from the calendar's first day to the day before `end`, each starting on
// the day after the one before it.
spec fn ends_before(periods: [Period], end: Int) -> Bool {
  if periods.size == 0 { return end == first_day }
  periods[0].span.first == first_day
    and periods[periods.size - 1].span.last + 1 == end
    and every at in 1..periods.size { periods[at].span.first == periods[at - 1].span.last + 1 }
}

// Why a set of periods isn't a timeline.
pub type Flaw = gap(Span) | overlap(Span) | different_labels(Span, Span)

Flaw is Shown {
  fn text(self) -> Text {
    match self {
      :gap(span) => "no period covers {span}"
      :overlap(span) => "more than one period covers {span}"
      :different_labels(one, other) =>
        "the periods {one} and {other} don't list the same names in the same order"
    }
  }
}

// Makes a timeline of periods that are in any order. Neighbors that say the same become one period.
pub fn Timeline.of(periods: [Period]) -> Timeline {
  var joined = List<Period>(), next_day = first_day
  for period in periods.sorted_by(period => period.span.first) {
    invariant ends_before(joined, next_day)

    Span { first, last } = period.span
    if first > next_day { fail Flaw.gap(Span { first: next_day, last: first - 1 }) }
    if first < next_day {
      fail Flaw.overlap(Span { first, last: min(last, next_day - 1) })
    }

    if joined.last() is some(previous) and not have_same_labels(previous.values, period.values) {
      fail Flaw.different_labels(previous.span, period.span)
    }

    append(edit joined, period)
    next_day = last + 1
  }

  if next_day <= last_day { fail Flaw.gap(Span { first: next_day, last: last_day }) }
  Timeline { periods: joined }
}

// Adds the next period, or lengthens the last one if it has the same values.
fn append(edit periods: List<Period>, next: Period) {
  proved require ends_before(periods, next.span.first)
  claim ends_before(periods, next.span.last + 1)

  if periods.last() is some(previous) and previous.values == next.values {
    periods[periods.size - 1].span = Span { first: previous.span.first, last: next.span.last }
  } else {
    periods.push(next)
  }
}

pub fn Timeline.period_on(self, day: Day) -> Period {
  claim result.span.has(day) and @periods.has(result)

  @periods.first_where(period => period.span.has(day)) else panic("every day is in a period")
}

pub proof fn every_day_is_in_exactly_one_period(timeline: Timeline, day: Day) {
  claim timeline.periods.count(period => period.span.has(day)) == 1

  covered_once(timeline.periods, last_day + 1, day)
}

proof fn covered_once(periods: [Period], end: Int, day: Day) {
  require ends_before(periods, end)
  claim periods.count(period => period.span.has(day)) == if day < end { 1 } else { 0 }

  if periods.last() is some(last) {
    covered_once(periods[..periods.size - 1], last.span.first, day)
  }
}
