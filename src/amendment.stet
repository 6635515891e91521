// What an amendment is, and what it does to one period.
part proofs/amendment

import ./days { Day, Span }
import ./values { Amount, Label, Value, amount_in, find_label, has_no_repeats }

pub type Side = before | after

// A new value is listed directly on this side of its neighbor.
pub data Placement { side: Side, neighbor: Label }

// A value that's introduced with no placement is listed last.
pub type Action = set(Amount) | introduce(Amount, Placement?) | abolish

pub data Line { label: Label, action: Action }

// Whether this line may be applied on a day that has these values.
spec fn Line.fits(self, values: [Value]) -> Bool {
  match @action {
    :set(_) => amount_in(values, @label) is not none
    :introduce(amount, given) => match amount_in(values, @label) {
      some(in_force) => in_force == amount
      none => if given is some(placement) { amount_in(values, placement.neighbor) is not none }
    }
    :abolish => true
  }
}

// What this line makes of a day's values, if it fits them.
spec fn Line.applied_to(self, values: [Value]) -> [Value] {
  match @action {
    :set(amount) =>
      values.map(value => if value.label == @label { Value { ..value, amount } } else { value })
    :introduce(amount, given) => {
      if amount_in(values, @label) is not none { return values }
      added = Value { label: @label, amount }
      placement = given else return values + [added]
      at = values.find_where(value => value.label == placement.neighbor) else return values
      match placement.side {
        :before => values[..at] + [added] + values[at..]
        :after => values[..at + 1] + [added] + values[at + 1..]
      }
    }
    :abolish => values.filter(value => value.label != @label)
  }
}

// Why a line doesn't fit a period.
pub type Obstacle = not_in_force | other_amount | no_neighbor(Label)

fn Obstacle.describe(self, label: Label) -> Text {
  match self {
    :not_in_force => "the rules have no {label}"
    :other_amount => "{label} can't be introduced, since it has another amount"
    :no_neighbor(neighbor) => "{label} can't be listed next to {neighbor}, which isn't in force"
  }
}

fn Line.apply(self, edit values: List<Value>, likely_at: Size?) -> Obstacle? {
  proved require has_no_repeats(values)
  claim has_no_repeats(values)
  claim (result is none) == @fits(old values)
  claim if result is none { values == @applied_to(old values) }

  found = find_label(values, @label, likely_at)
  match @action {
    :set(amount) => {
      at = found else return :not_in_force
      values[at].amount = amount
    }
    :introduce(amount, given) => if found is some(at) {
      if values[at].amount != amount { return :other_amount }
    } else if given is some(placement) {
      at = find_label(values, placement.neighbor) else return :no_neighbor(placement.neighbor)
      added = Value { label: @label, amount }
      values.insert(if placement.side == :after { at + 1 } else { at }, added)
    } else {
      values.push(Value { label: @label, amount })
    }
    :abolish => if found is some(at) { _ = values.remove(at) }
  }

  none
}

// What these lines make of a day's values, each applied to what those before it left.
pub spec fn after_lines(lines: [Line], values: [Value]) -> [Value] {
  last = lines.last() else return values
  last.applied_to(after_lines(lines[..lines.size - 1], values))
}

pub spec fn all_fit(lines: [Line], values: [Value]) -> Bool {
  opaque
  every at, line in lines { line.fits(after_lines(lines[..at], values)) }
}

pub type Amendment {
  pub readonly span: Span,
  pub readonly lines: List<Line>,
  // Where each value's line is among them.
  line_for: Map<Label, Size>,
}
  claim @lines.all_distinct(line => line.label)
  claim every _, line_index in @line_for { line_index < @lines.size }

pub fn Amendment.of(span: Span, lines: [Line]) -> Amendment {
  proved require lines.all_distinct(line => line.label)
  claim result.span == span and result.lines == lines

  var line_for = Map<Label, Size>()
  for at, line in lines { line_for[line.label] = at }
  Amendment { span, lines, line_for }
}

// What this amendment makes of the values that applied on `day`.
pub spec fn Amendment.applied_on(self, day: Int, values: [Value]) -> [Value] {
  if @span.first <= day <= @span.last { after_lines(@lines, values) } else { values }
}

// A line that doesn't fit, by its index among its amendment's lines. If some days are at fault,
// `day` is the first.
pub data Misfit { line_index: Size, label: Label, obstacle: Obstacle, day: Day? }

Misfit is Shown {
  fn text(self) -> Text {
    when = @day.map(day => days.text(day)) else "any day"
    "{@obstacle.describe(@label)} on {when}"
  }
}

// Applies the lines to the values of a period that starts on `first_day`, and stops at the first
// line that doesn't fit.
pub fn Amendment.apply(self, edit values: List<Value>, first_day: Day) -> Misfit? {
  proved require has_no_repeats(values)
  claim has_no_repeats(values)
  claim (result is none) == all_fit(@lines, old values)
  claim if result is none { values == after_lines(@lines, old values) }
  claim if result is some(misfit) { misfit.day == first_day }

  // One pass finds every line's value, so that a long amendment needn't search for each.
  var likely_at = List<Size?>.filled(@lines.size, none)
  for at, value in values {
    if @line_for.get(value.label) is some(line_index) { likely_at[line_index] = at }
  }

  for line_index, line in @lines {
    invariant has_no_repeats(values) and values == after_lines(@lines[..line_index], old values)

    if line.apply(edit values, likely_at[line_index]) is some(obstacle) {
      return Misfit { line_index, label: line.label, obstacle, day: first_day }
    }
  }

  none
}

pub spec fn has_line(lines: [Line], label: Label) -> Bool {
  any line in lines { line.label == label }
}

// The values that have no line, in their order.
pub spec fn unnamed(lines: [Line], values: [Value]) -> [Value] {
  values.filter(value => not has_line(lines, value.label))
}

pub proof fn others_stay(lines: [Line], values: [Value]) {
  claim unnamed(lines, after_lines(lines, values)) == unnamed(lines, values)
  claim every value: Value {
    has_line(lines, value.label) or after_lines(lines, values).has(value) == values.has(value)
  }

  lines_leave_others(lines, values, label => not has_line(lines, label))
}

// Whether this line has to leave `value`, which has its label, in force on a day that had `was`.
pub spec fn Line.leaves(self, value: Value, was: [Value]) -> Bool {
  match @action {
    :set(amount) => value.amount == amount and any had in was { had.label == @label }
    :introduce(amount, _) => value.amount == amount
    :abolish => false
  }
}

pub proof fn one_line_decides(lines: [Line], values: [Value], line: Line, value: Value) {
  require lines.all_distinct(each => each.label)
    and has_no_repeats(values)
    and all_fit(lines, values)
  require lines.has(line) and value.label == line.label
  claim after_lines(lines, values).has(value) == line.leaves(value, values)

  (earlier, last) = (lines[..lines.size - 1], lines[lines.size - 1])
  nothing_is_repeated(earlier, values)
  line_decides(last, after_lines(earlier, values), value)
  if last == line {
    others_stay(earlier, values)
  } else {
    one_line_decides(earlier, values, line, value)
  }
}
