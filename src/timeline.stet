// Periods that cover the whole calendar, and the values that apply in each.
import ./amendment {
  Amendment, Line, Misfit, all_fit, has_line, one_line_decides, others_stay, unnamed,
}
import ./days { Day, Span, first_day, last_day }
import ./values {
  Label, Value, amount_in, are_same_in_any_order, has_no_repeats, have_same_labels, same_labels,
}

pub data Period { span: Span, values: List<Value> }

pub type Timeline { pub readonly periods: List<Period> }
  claim ends_before(@periods, last_day + 1)
  claim is_merged(@periods)
  claim lists_each_once(@periods)

// Whether the periods run from the calendar's first day to the day before `end`, each starting on
// the day after the one before it.
spec fn ends_before(periods: [Period], end: Int) -> Bool {
  if periods.size == 0 { return end == first_day }
  periods[0].span.first == first_day
    and periods[periods.size - 1].span.last + 1 == end
    and every at in 1..periods.size { periods[at].span.first == periods[at - 1].span.last + 1 }
}

// Whether no period lists a name twice.
pub spec fn lists_each_once(periods: [Period]) -> Bool {
  every period in periods { has_no_repeats(period.values) }
}

// Whether no two neighbors say the same.
spec fn is_merged(periods: [Period]) -> Bool {
  every at in 1..periods.size { periods[at].values != periods[at - 1].values }
}

spec fn count_on(periods: [Period], day: Int) -> Int {
  periods.count(period => period.span.first <= day <= period.span.last)
}

// What a set of period files has to be, in whatever order they're given.
spec fn is_timeline(periods: [Period]) -> Bool {
  opaque
  every day: Day { count_on(periods, day) == 1 }
}

// The values of the last period that has started by `day`.
spec fn values_on(periods: [Period], day: Int) -> [Value] {
  last = periods.last() else return []
  if last.span.first <= day { last.values } else { values_on(periods[..periods.size - 1], day) }
}

// Why a set of periods isn't a timeline.
pub type Flaw = gap(Span) | overlap(Span)

Flaw is Shown {
  fn text(self) -> Text {
    match self {
      :gap(span) => "no period covers {span}"
      :overlap(span) => "more than one period covers {span}"
    }
  }
}

// Makes a timeline of periods that are in any order. Neighbors that say the same become one period.
pub fn Timeline.of(periods: [Period]) -> Timeline {
  proved require lists_each_once(periods)
  claim succeeds == is_timeline(periods)

  // Each day has the values that its own period gave it.
  claim if succeeds {
    every period in periods {
      every day in period.span.first..=period.span.last {
        values_on(result.periods, day) == period.values
      }
    }
  }

  var joined = List<Period>(), next_day = first_day
  in_order = periods.sorted_by(period => period.span.first)
  prove every day: Day { count_on(in_order, day) == count_on(periods, day) }
  for at, period in in_order {
    invariant ends_before(joined, next_day) and is_merged(joined) and lists_each_once(joined)
    invariant ends_before(in_order[..at], next_day)
    invariant (at == 0) == (joined.size == 0)
    invariant every done in 0..at { in_order[done].span.last < next_day }
    invariant every day: Day {
      count_on(in_order[..at], day) == if day < next_day { 1 } else { 0 }
    }

    invariant every done in 0..at {
      every day in in_order[done].span.first..=in_order[done].span.last {
        values_on(joined, day) == in_order[done].values
      }
    }

    Span { first, last } = period.span
    if first > next_day { fail Flaw.gap(Span { first: next_day, last: first - 1 }) }
    if first < next_day {
      prove count_on(in_order[..at + 1], first) == 2
      prove count_on(in_order, first) >= 2
      fail Flaw.overlap(Span { first, last: min(last, next_day - 1) })
    }

    append(edit joined, period)
    next_day = last + 1
  }

  if next_day <= last_day { fail Flaw.gap(Span { first: next_day, last: last_day }) }
  Timeline { periods: joined }
}

// Adds the next period, or lengthens the last one if it has the same values.
fn append(edit periods: List<Period>, next: Period) {
  proved require ends_before(periods, next.span.first)
  claim ends_before(periods, next.span.last + 1)
  claim if is_merged(old periods) { is_merged(periods) }
  claim every period in periods {
    period.values == next.values or any was in old periods { was.values == period.values }
  }

  claim every day: Day {
    values_on(periods, day)
      == if day >= next.span.first { next.values } else { values_on(old periods, day) }
  }

  if periods.last() is some(previous) and previous.values == next.values {
    periods[periods.size - 1].span = Span { first: previous.span.first, last: next.span.last }
  } else {
    periods.push(next)
  }
}

// Whether every period lists the same names in the same order.
pub spec fn Timeline.has_fixed_names(self) -> Bool {
  every period in @periods { same_labels(period.values, @periods[0].values) }
}

// Returns the dates of the first two neighbors that don't list the same names in the same order.
pub fn Timeline.find_change_of_names(self) -> (Span, Span)? {
  claim (result is none) == @has_fixed_names()

  for at in 1..@periods.size {
    if not have_same_labels(@periods[at].values, @periods[0].values) {
      return (@periods[at - 1].span, @periods[at].span)
    }
  }

  none
}

// Whether each day has the same values and amounts as in `published`, whatever their order.
// A publication's neighbors never differ in order alone, so each period here has to lie in just
// one.
pub fn Timeline.only_reorders(self, published: Timeline) -> Bool {
  @periods.all(period => {
    at = published.periods.partition_point(each => each.span.last < period.span.first)
    was = published.periods[at]
    was.span.last >= period.span.last and are_same_in_any_order(was.values, period.values)
  })
}

spec fn Timeline.has_on_some_day(self, label: Label) -> Bool {
  any day: Day { amount_in(values_on(@periods, day), label) is not none }
}

fn Timeline.lists(self, label: Label) -> Bool {
  claim result == @has_on_some_day(label)

  prove every period in @periods { values_on(@periods, period.span.first) == period.values } by {
    own_values(@periods, last_day + 1, period, period.span.first)
  }

  @periods.any(period => period.values.any(value => value.label == label))
}

// Whether each of the amendment's lines fits on each of its days, and it abolishes no unknown name.
spec fn Timeline.takes(self, amendment: Amendment) -> Bool {
  (every line in amendment.lines { line.action != :abolish or @has_on_some_day(line.label) })
    and every day: Day {
      if amendment.span.has(day) { all_fit(amendment.lines, values_on(@periods, day)) }
    }
}

// Cuts each period into its parts before, within and after the amendment's dates, and changes the
// part within.
pub fn Timeline.amended(self, amendment: Amendment) -> Timeline {
  claim succeeds == @takes(amendment)
  claim if succeeds {
    every day: Day {
      values_on(result.periods, day) == amendment.applied_on(day, values_on(@periods, day))
    }
  }

  var periods = List<Period>(), misfits = List<Misfit>()
  for at, period in @periods {
    invariant ends_before(periods, if at == 0 { first_day } else { @periods[at - 1].span.last + 1 })
    invariant misfits.is_empty() or not @takes(amendment)
    invariant every day: Day {
      if misfits.is_empty() and at > 0 and day <= @periods[at - 1].span.last {
        values_on(periods, day) == amendment.applied_on(day, values_on(@periods, day))
          and if amendment.span.has(day) { all_fit(amendment.lines, values_on(@periods, day)) }
      }
    }

    prove every day: Day {
      if period.span.has(day) { values_on(@periods, day) == period.values }
    } by {
      own_values(@periods, last_day + 1, period, day)
    }

    if append_amended(edit periods, period, amendment) is some(misfit) { misfits.push(misfit) }
  }

  unknown = amendment.lines.find_where(line => line.action == :abolish and not @lists(line.label))
  if unknown is some(line_index) {
    label = amendment.lines[line_index].label
    misfits.push(Misfit { line_index, label, obstacle: :not_in_force, day: none })
  }

  // Lines apply in order, so an earlier one is refused first, even if it's for a later day.
  if misfits.min_by(misfit => misfit.line_index) is some(first) { fail first }
  Timeline { periods }
}

// What these amendments make of the values on `day`, each applied to what those before it left.
spec fn Timeline.values_after(self, amendments: [Amendment], day: Int) -> [Value] {
  last = amendments.last() else return values_on(@periods, day)
  last.applied_on(day, @values_after(amendments[..amendments.size - 1], day))
}

// Whether `now` is this timeline with these amendments, and with no other difference.
pub spec fn Timeline.becomes(self, amendments: [Amendment], now: Timeline) -> Bool {
  opaque
  every day: Day {
    values_on(now.periods, day) == @values_after(amendments, day)
  }
}

// Whether `next` may follow the amendments that are `done`.
spec fn Timeline.takes_after(self, done: [Amendment], next: Amendment) -> Bool {
  opaque
  (every line in next.lines {
    line.action != :abolish
      or any day: Day { amount_in(@values_after(done, day), line.label) is not none }
  })
    and every day: Day {
      if next.span.has(day) { all_fit(next.lines, @values_after(done, day)) }
    }
}

// A misfit in one of several amendments.
pub data MisfitInAmendment { amendment_index: Size, misfit: Misfit }

// Applies some amendments, in order.
pub fn Timeline.amended_by(self, amendments: [Amendment]) -> Timeline {
  claim succeeds == every at, next in amendments { @takes_after(amendments[..at], next) }
  claim if succeeds { @becomes(amendments, result) }

  var timeline = self
  for amendment_index, amendment in amendments {
    invariant @becomes(amendments[..amendment_index], timeline)
    invariant every at in 0..amendment_index { @takes_after(amendments[..at], amendments[at]) }

    timeline = timeline.amended(amendment) catch misfit {
      fail MisfitInAmendment { amendment_index, misfit }
    }
  }

  timeline
}

// If this returns a misfit, the periods that it added are only partly amended.
fn append_amended(edit periods: List<Period>, period: Period, amendment: Amendment) -> Misfit? {
  proved require ends_before(periods, period.span.first) and has_no_repeats(period.values)
  claim ends_before(periods, period.span.last + 1)
  claim if is_merged(old periods) { is_merged(periods) }
  claim if lists_each_once(old periods) { lists_each_once(periods) }
  claim every day: Day {
    if day < period.span.first { values_on(periods, day) == values_on(old periods, day) }
  }

  claim every day: Day {
    if result is none and period.span.has(day) {
      values_on(periods, day) == amendment.applied_on(day, period.values)
        and if amendment.span.has(day) { all_fit(amendment.lines, period.values) }
    }
  }

  claim if result is some(found) {
    found.day is some(day)
      and period.span.has(day)
      and amendment.span.has(day)
      and not all_fit(amendment.lines, period.values)
  }

  var misfit: Misfit? = none
  Span { first, last } = period.span
  if Span.of(first, min(last, amendment.span.first - 1)) is some(before) {
    append(edit periods, Period { span: before, values: period.values })
  }

  if Span.of(max(first, amendment.span.first), min(last, amendment.span.last)) is some(within) {
    var values = period.values
    misfit = amendment.apply(edit values, within.first)
    append(edit periods, Period { span: within, values })
  }

  if Span.of(max(first, amendment.span.last + 1), last) is some(after) {
    append(edit periods, Period { span: after, values: period.values })
  }

  misfit
}

pub fn Timeline.period_on(self, day: Day) -> Period {
  claim result.span.has(day) and @periods.has(result)
  claim result.values == values_on(@periods, day)

  for period in reverse @periods {
    if period.span.first <= day { return period }
  }

  panic("the first period starts on the calendar's first day")
}

pub proof fn every_day_is_in_exactly_one_period(timeline: Timeline, day: Day) {
  claim timeline.periods.count(period => period.span.has(day)) == 1

  covered_once(timeline.periods, last_day + 1, day)
}

proof fn covered_once(periods: [Period], end: Int, day: Day) {
  require ends_before(periods, end)
  claim periods.count(period => period.span.has(day)) == if day < end { 1 } else { 0 }

  if periods.last() is some(last) {
    covered_once(periods[..periods.size - 1], last.span.first, day)
  }
}

proof fn own_values(periods: [Period], end: Int, period: Period, day: Day) {
  require ends_before(periods, end) and periods.has(period) and period.span.has(day)
  claim values_on(periods, day) == period.values and day < end

  if periods.last() is some(last) and last != period {
    own_values(periods[..periods.size - 1], last.span.first, period, day)
  }
}

// The harm that an amendment must never do, in terms of the answers that users get.
pub proof fn nothing_else_changes(timeline: Timeline, amendment: Amendment, day: Day) {
  require timeline.takes(amendment)
  claim every value in timeline.period_on(day).values {
    if not amendment.span.has(day) or not has_line(amendment.lines, value.label) {
      timeline.amended(amendment).period_on(day).values.has(value)
    }
  }

  // Of the values that it has no line for, none is added, dropped, changed or moved.
  claim unnamed(amendment.lines, timeline.amended(amendment).period_on(day).values)
    == unnamed(amendment.lines, timeline.period_on(day).values)

  others_stay(amendment.lines, values_on(timeline.periods, day))
}

// A value that has a line is in force afterward exactly as that line says, and only its days
// change.
pub proof fn each_line_has_its_effect(
  timeline: Timeline,
  amendment: Amendment,
  day: Day,
  line: Line,
  value: Value,
) {
  require timeline.takes(amendment) and amendment.lines.has(line) and value.label == line.label
  claim timeline.amended(amendment).period_on(day).values.has(value)
    == if amendment.span.has(day) {
      line.leaves(value, timeline.period_on(day).values)
    } else {
      timeline.period_on(day).values.has(value)
    }

  if amendment.span.has(day) {
    one_line_decides(amendment.lines, values_on(timeline.periods, day), line, value)
  }
}
