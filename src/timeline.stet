// Periods that cover the whole calendar, and the values that apply in each.
import ./amendment { Amendment }
import ./days { Day, Span, first_day, last_day }
import ./values { Amount, Label, Value, has_no_repeats, have_same_labels, same_labels }

pub data Period { span: Span, values: List<Value> }

pub type Timeline { pub readonly periods: List<Period> }
  claim ends_before(@periods, last_day + 1)
  claim all_labeled_as(@periods, @periods[0].values)
  claim is_merged(@periods)

// Whether the periods run from the calendar's first day to the day before `end`, each starting on
// the day after the one before it.
spec fn ends_before(periods: [Period], end: Int) -> Bool {
  if periods.size == 0 { return end == first_day }
  periods[0].span.first == first_day
    and periods[periods.size - 1].span.last + 1 == end
    and every at in 1..periods.size { periods[at].span.first == periods[at - 1].span.last + 1 }
}

// Whether each period lists the same names as `values`, in the same order.
spec fn all_labeled_as(periods: [Period], values: [Value]) -> Bool {
  every period in periods { same_labels(period.values, values) }
}

// Whether no two neighbors say the same.
spec fn is_merged(periods: [Period]) -> Bool {
  every at in 1..periods.size { periods[at].values != periods[at - 1].values }
}

spec fn count_on(periods: [Period], day: Int) -> Int {
  periods.count(period => period.span.first <= day <= period.span.last)
}

// What a set of period files has to be, in whatever order they're given.
spec fn is_timeline(periods: [Period]) -> Bool {
  opaque
  (every day: Day { count_on(periods, day) == 1 })
    and every period in periods { all_labeled_as(periods, period.values) }
}

// The values of the last period that has started by `day`.
spec fn values_on(periods: [Period], day: Int) -> [Value] {
  last = periods.last() else return []
  if last.span.first <= day { last.values } else { values_on(periods[..periods.size - 1], day) }
}

// Why a set of periods isn't a timeline.
pub type Flaw = gap(Span) | overlap(Span) | different_labels(Span, Span)

Flaw is Shown {
  fn text(self) -> Text {
    match self {
      :gap(span) => "no period covers {span}"
      :overlap(span) => "more than one period covers {span}"
      :different_labels(one, other) =>
        "the periods {one} and {other} don't list the same names in the same order"
    }
  }
}

// Makes a timeline of periods that are in any order. Neighbors that say the same become one period.
pub fn Timeline.of(periods: [Period]) -> Timeline {
  claim succeeds == is_timeline(periods)

  // Each day has the values that its own period gave it.
  claim if succeeds {
    every period in periods {
      every day in period.span.first..=period.span.last {
        values_on(result.periods, day) == period.values
      }
    }
  }

  var joined = List<Period>(), next_day = first_day
  in_order = periods.sorted_by(period => period.span.first)
  prove every day: Day { count_on(in_order, day) == count_on(periods, day) }
  for at, period in in_order {
    invariant ends_before(joined, next_day) and is_merged(joined)
    invariant ends_before(in_order[..at], next_day)
    invariant (at == 0) == (joined.size == 0)
    invariant at == 0 or all_labeled_as(joined, in_order[0].values)
    invariant every done in 0..at { same_labels(in_order[done].values, in_order[0].values) }
    invariant every done in 0..at { in_order[done].span.last < next_day }
    invariant every day: Day {
      count_on(in_order[..at], day) == if day < next_day { 1 } else { 0 }
    }

    invariant every done in 0..at {
      every day in in_order[done].span.first..=in_order[done].span.last {
        values_on(joined, day) == in_order[done].values
      }
    }

    Span { first, last } = period.span
    if first > next_day { fail Flaw.gap(Span { first: next_day, last: first - 1 }) }
    if first < next_day {
      fail Flaw.overlap(Span { first, last: min(last, next_day - 1) })
    }

    if joined.last() is some(previous) and not have_same_labels(previous.values, period.values) {
      fail Flaw.different_labels(previous.span, period.span)
    }

    append(edit joined, period)
    next_day = last + 1
  }

  if next_day <= last_day { fail Flaw.gap(Span { first: next_day, last: last_day }) }
  Timeline { periods: joined }
}

// Adds the next period, or lengthens the last one if it has the same values.
fn append(edit periods: List<Period>, next: Period) {
  proved require ends_before(periods, next.span.first)
  claim ends_before(periods, next.span.last + 1)
  claim if is_merged(old periods) { is_merged(periods) }
  claim every period in periods {
    period.values == next.values or any was in old periods { was.values == period.values }
  }

  claim every day: Day {
    values_on(periods, day)
      == if day >= next.span.first { next.values } else { values_on(old periods, day) }
  }

  if periods.last() is some(previous) and previous.values == next.values {
    periods[periods.size - 1].span = Span { first: previous.span.first, last: next.span.last }
  } else {
    periods.push(next)
  }
}

pub data UnknownLabel { label: Label }

// Cuts each period into its parts before, within and after the amendment's dates, and changes the
// part within.
pub fn Timeline.amended(self, amendment: Amendment) -> Timeline {
  claim every period in @periods { succeeds == amendment.only_names(period.values) }
  claim if succeeds {
    every day: Day {
      amendment.turns(values_on(@periods, day), values_on(result.periods, day), day)
    }
  }

  if amendment.unknown_label(@periods[0].values) is some(label) { fail UnknownLabel { label } }

  var periods = List<Period>()
  for at, period in @periods {
    invariant ends_before(periods, if at == 0 { first_day } else { @periods[at - 1].span.last + 1 })
    invariant all_labeled_as(periods, @periods[0].values) and is_merged(periods)
    invariant every day: Day {
      if at > 0 and day <= @periods[at - 1].span.last {
        amendment.turns(values_on(@periods[..at], day), values_on(periods, day), day)
      }
    }

    append_amended(edit periods, period, amendment)
  }

  Timeline { periods }
}

// The amount that `value` has on `day` after these amendment files: that of the last one that names
// both it and the day, or else its own.
spec fn amount_after(changes: [Period], day: Int, value: Value) -> Amount {
  change = changes.last() else return value.amount
  if change.span.first <= day <= change.span.last
      and change.values.first_where(named => named.label == value.label) is some(named) {
    named.amount
  } else {
    amount_after(changes[..changes.size - 1], day, value)
  }
}

// Whether `now` is this timeline with these amendment files, and with no other difference.
pub spec fn Timeline.becomes(self, changes: [Period], now: Timeline) -> Bool {
  opaque
  every day: Day {
    (had, has) = (values_on(@periods, day), values_on(now.periods, day))
    has.size == had.size and every at in 0..had.size {
      has[at].label == had[at].label and has[at].amount == amount_after(changes, day, had[at])
    }
  }
}

// Whether the timeline has each name in this amendment file.
spec fn Timeline.knows(self, change: Period) -> Bool {
  opaque
  every named in change.values {
    any value in @periods[0].values { value.label == named.label }
  }
}

// The amendment at this position names something that the rules don't have.
pub data Inapplicable { position: Size, label: Label }

// Applies what some amendment files say, in order.
pub fn Timeline.amended_by(self, changes: [Period]) -> Timeline {
  proved require every change in changes { has_no_repeats(change.values) }
  claim succeeds == every change in changes { @knows(change) }
  claim if succeeds { @becomes(changes, result) }

  var timeline = self
  for position, change in changes {
    invariant @becomes(changes[..position], timeline)
    invariant same_labels(timeline.periods[0].values, @periods[0].values)
    invariant every done in changes[..position] { @knows(done) }

    amendment = Amendment.of(change.span, change.values)
    timeline = timeline.amended(amendment) catch UnknownLabel { label } {
      fail Inapplicable { position, label }
    }
  }

  timeline
}

fn append_amended(edit periods: List<Period>, period: Period, amendment: Amendment) {
  proved require ends_before(periods, period.span.first)
  claim ends_before(periods, period.span.last + 1)
  claim if is_merged(old periods) { is_merged(periods) }
  claim if all_labeled_as(old periods, period.values) { all_labeled_as(periods, period.values) }
  claim every day: Day {
    if day < period.span.first { values_on(periods, day) == values_on(old periods, day) }
  }

  claim every day: Day {
    if period.span.has(day) { amendment.turns(period.values, values_on(periods, day), day) }
  }

  Span { first, last } = period.span
  if Span.of(first, min(last, amendment.span.first - 1)) is some(before) {
    append(edit periods, Period { span: before, values: period.values })
  }

  if Span.of(max(first, amendment.span.first), min(last, amendment.span.last)) is some(within) {
    append(edit periods, Period { span: within, values: amendment.applied_to(period.values) })
  }

  if Span.of(max(first, amendment.span.last + 1), last) is some(after) {
    append(edit periods, Period { span: after, values: period.values })
  }
}

pub fn Timeline.period_on(self, day: Day) -> Period {
  claim result.span.has(day) and @periods.has(result)
  claim result.values == values_on(@periods, day)

  for period in reverse @periods {
    if period.span.first <= day { return period }
  }

  panic("the first period starts on the calendar's first day")
}

pub proof fn every_day_is_in_exactly_one_period(timeline: Timeline, day: Day) {
  claim timeline.periods.count(period => period.span.has(day)) == 1

  covered_once(timeline.periods, last_day + 1, day)
}

proof fn covered_once(periods: [Period], end: Int, day: Day) {
  require ends_before(periods, end)
  claim periods.count(period => period.span.has(day)) == if day < end { 1 } else { 0 }

  if periods.last() is some(last) {
    covered_once(periods[..periods.size - 1], last.span.first, day)
  }
}

// The harm that an amendment must never do, in terms of the answers that users get.
pub proof fn nothing_else_changes(timeline: Timeline, amendment: Amendment, day: Day) {
  require amendment.only_names(timeline.periods[0].values)
  claim every value in timeline.period_on(day).values {
    if not amendment.span.has(day) or not amendment.amounts.has(value.label) {
      timeline.amended(amendment).period_on(day).values.has(value)
    }
  }
}
