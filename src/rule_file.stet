// A rule file holds either a period or an amendment. Both may have these lines:
//
//     # A comment
//     from 2025-04-06
//     until 2026-04-05
//     rate basic 20%
//     threshold allowance 12570
//
// A period with no values has the line `none`. An amendment may also have lines like these:
//
//     introduce rate additional 45% after rate higher
//     abolish threshold starter_band
import ./amendment { Action, Amendment, Line, Placement, Side }
import ./days { Day, Span, first_day, last_day }
import ./timeline { Period }
import ./values { Amount, Kind, Label, Value, has_no_repeats }

pub table Mistake   | message: Str {
  unknown_line      | "expected `from DATE`, `until DATE`, `rate NAME PERCENT%` or `threshold NAME AMOUNT`, or else `none` in a period file, or `introduce` or `abolish` in an amendment"
  hidden_line       | "a comment has a line break in it that isn't LF or CR LF"
  bad_date          | "expected a date that exists, such as 2025-04-06"
  bad_name          | "a name has only ASCII letters, digits, _ and -"
  bad_rate          | "expected a percentage with at most 4 decimal places, such as 12.5%"
  bad_threshold     | "expected an amount with at most 4 decimal places, such as 12570.50"
  repeated          | "this was already given"
  ends_too_soon     | "`until` is before `from`"
  no_values         | "the file has no rate or threshold"
  none_and_values   | "the file has both `none` and a rate or threshold"
  only_in_period    | "`none` is only for a period file"
  only_in_amendment | "`introduce` and `abolish` are only for an amendment"
  bad_introduce     | "expected `introduce KIND NAME AMOUNT`, and then nothing, `after KIND NAME` or `before KIND NAME`, where KIND is rate or threshold"
  bad_abolish       | "expected `abolish rate NAME` or `abolish threshold NAME`"
}

// A mistake in the file as a whole has no line.
pub data Invalid { mistake: Mistake, line: Int? = none }

Invalid is Shown {
  fn text(self) -> Text {
    if @line is some(line) { "line {line}: {@mistake.message}" } else { @mistake.message }
  }
}

pub fn parse_period(text: Str) -> Period {
  claim if succeeds { has_no_repeats(result.values) }

  var amounts = Map<Label, Amount>(), says_none = false
  dates = read_lines(text, words => {
    if words is ["introduce" | "abolish", ..] { fail Mistake.only_in_amendment }
    if words is ["none"] {
      if says_none { fail Mistake.repeated }
      says_none = true
    } else {
      value = read_value(words)
      add_once(edit amounts, value.label, value.amount)
    }
  })

  if amounts.is_empty() and not says_none { fail Invalid { mistake: :no_values } }
  if says_none and not amounts.is_empty() { fail Invalid { mistake: :none_and_values } }
  Period { span: dates.span(), values: amounts.map((label, amount) => Value { label, amount }) }
}

pub fn parse_amendment(text: Str) -> Amendment {
  claim if succeeds { result.lines.size > 0 }

  var actions = Map<Label, Action>()
  dates = read_lines(text, words => {
    line = read_change(words)
    add_once(edit actions, line.label, line.action)
  })

  if actions.is_empty() { fail Invalid { mistake: :no_values } }
  Amendment.of(dates.span(), actions.map((label, action) => Line { label, action }))
}

// What a file's `from` and `until` lines say.
type Dates { first: Day? = none, last: Day? = none }

fn Dates.span(self) -> Span {
  Span.of(@first else first_day, @last else last_day) else fail Invalid { mistake: :ends_too_soon }
}

// Reads the comments and the dates, and passes the words of each other line to `add`.
fn read_lines(text: Str, add: fn([Str]) fails Mistake) -> Dates {
  var dates = Dates {}
  for at, line in text.trim_prefix("\u{feff}").lines() {
    (content, comment) = line.cut('#')
    if comment is some(remark) and hides_a_line(remark) {
      fail Invalid { mistake: :hidden_line, line: at + 1 }
    }

    words = content.words().list()
    match words {
      [] => {}
      ["from", date] => set_once(edit dates.first, date)
      ["until", date] => set_once(edit dates.last, date)
      else => add(words)
    } catch mistake {
      fail Invalid { mistake, line: at + 1 }
    }
  }

  dates
}

// An editor may start a new line at any of these, so that what follows doesn't look like a comment.
fn hides_a_line(comment: Str) -> Bool {
  ["\r", "\u{b}", "\u{c}", "\u{85}", "\u{2028}", "\u{2029}"].any(
    line_break => comment.trim_end().contains(line_break)
  )
}

fn set_once(edit day: Day?, date: Str) {
  if day is not none { fail Mistake.repeated }
  day = days.read(date) else fail Mistake.bad_date
}

fn add_once<T>(edit lines: Map<Label, T>, take label: Label, take said: T) {
  if lines.has(label) { fail Mistake.repeated }
  lines[label] = said
}

fn read_change(words: [Str]) -> Line {
  match words {
    ["none"] => fail Mistake.only_in_period
    ["introduce", "rate" | "threshold", _, _, ..] => {
      value = read_value(words[1..4])
      Line { label: value.label, action: :introduce(value.amount, read_placement(words[4..])) }
    }
    ["introduce", ..] => fail Mistake.bad_introduce
    ["abolish", ..] => {
      [_, kind, name] = words else fail Mistake.bad_abolish
      label = read_label(Kind.from_name(kind) else fail Mistake.bad_abolish, name)
      Line { label, action: :abolish }
    }
    else => {
      value = read_value(words)
      Line { label: value.label, action: :set(value.amount) }
    }
  }
}

fn read_placement(words: [Str]) -> Placement? {
  if words.is_empty() { return none }
  [side, kind, name] = words else fail Mistake.bad_introduce
  Placement {
    side: Side.from_name(side) else fail Mistake.bad_introduce,
    neighbor: read_label(Kind.from_name(kind) else fail Mistake.bad_introduce, name),
  }
}

fn read_value(words: [Str]) -> Value {
  match words {
    ["rate", name, percentage] => {
      number = percentage.strip_suffix("%") else fail Mistake.bad_rate
      amount = Amount.read(number) else fail Mistake.bad_rate
      Value { label: read_label(:rate, name), amount }
    }
    ["threshold", name, number] => {
      amount = Amount.read(number) else fail Mistake.bad_threshold
      Value { label: read_label(:threshold, name), amount }
    }
    else => fail Mistake.unknown_line
  }
}

fn read_label(kind: Kind, name: Str) -> Label {
  if not name.bytes.all(c => c.is_letter() or c.is_digit() or c is '_' | '-') {
    fail Mistake.bad_name
  }

  Label { kind, name }
}

pub fn format_period(period: Period) -> Text {
  var text = opening_lines(period)
  for value in period.values { text.add("{value}\n") }
  text
}

// The same, with a comment for each value.
pub fn format_with_comments(period: Period, comments: [Text]) -> Text {
  require comments.size == period.values.size

  var text = opening_lines(period)
  for at, value in period.values { text.add("{value} # {comments[at]}\n") }
  text
}

fn opening_lines(period: Period) -> Text {
  dates = "from {days.text(period.span.first)}\nuntil {days.text(period.span.last)}\n"
  if period.values.is_empty() { dates + "none\n" } else { dates }
}
