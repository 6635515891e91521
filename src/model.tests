// A model of a store, written from SPEC.md and NOTES.md. It shares no code with the program.

// The rules apply on four days. The first and the last also stand for the rest of the calendar.
pub type Slot = Int where 0 <= it <= 3

pub const slot_dates = ["2024-02-28", "2024-02-29", "2024-03-01", "2024-03-02"]

// Each pair of these thresholds rises, apart from a `low` of 2 with a `top` of 2.
type Rate = Int where 0 <= it <= 2
type Low = Int where 0 <= it <= 2
type Top = Int where 2 <= it <= 4

pub data Row { rate: Rate, low: Low, top: Top }

// One amendment file.
pub data Change { one_end: Slot, other_end: Slot, rate: Rate?, low: Low?, top: Top? }

fn dates_text(first: Int, last: Int) -> Text {
  from = if first == 0 { "0000-01-01" } else { slot_dates[first] }
  until = if last == 3 { "9999-12-31" } else { slot_dates[last] }
  "from {from}\nuntil {until}\n"
}

pub fn Row.file(self, first: Int, last: Int) -> Text {
  "{dates_text(first, last)}rate basic {@rate}%\nthreshold low {@low}\nthreshold top {@top}\n"
}

// The names are in another order than the rules have them.
pub fn Change.file(self) -> Text {
  var text = dates_text(min(@one_end, @other_end), max(@one_end, @other_end))
  if @top is some(top) { text.add("threshold top {top}\n") }
  if @low is some(low) { text.add("threshold low {low}\n") }
  if @rate is some(rate) { text.add("rate basic {rate}%\n") }
  text
}

// Publications are dated by their day in June 2026.
pub fn june(day: Int) -> Text { "2026-06-{day.zero_pad(2)}" }

data Published { date: Int, rows: [Row; 4] }

pub type Model {
  pub today: Int,
  pub readonly first_day: Int? = none,
  published: List<Published> = [],
}

pub fn Model.new(today: Int) -> Model { Model { today } }

pub type Outcome = published | unchanged | refused

pub fn Model.init(edit self, rows: [Row; 4], date: Int) -> Outcome {
  latest = @published.last() else return @publish(rows, date)
  if latest.rows == rows { :unchanged } else { :refused }
}

pub fn Model.amend(edit self, changes: [Change], date: Int) -> Outcome {
  latest = @published.last() else return :refused
  var rows = copy latest.rows
  for change in changes {
    if change.rate is none and change.low is none and change.top is none { return :refused }
    for at in min(change.one_end, change.other_end)..=max(change.one_end, change.other_end) {
      rows[at] = Row {
        rate: change.rate else rows[at].rate,
        low: change.low else rows[at].low,
        top: change.top else rows[at].top,
      }
    }
  }

  if rows == latest.rows { :unchanged } else { @publish(rows, date) }
}

fn Model.publish(edit self, rows: [Row; 4], date: Int) -> Outcome {
  first_day = @first_day else @today
  if rows.any(row => row.low >= row.top) { return :refused }
  if date > @today or (date < @today and @today != first_day) { return :refused }
  if @published.any(earlier => earlier.date >= date) { return :refused }

  @first_day = first_day
  @published.push(Published { date, rows })
  :published
}

// What `show` prints, or none if it has no answer.
pub fn Model.show(self, slot: Slot, known: Int) -> Text? {
  if known > @today { return none }
  may_be_loaded = @today == @first_day and @published.all(each => each.date < known)
  if known < @today and may_be_loaded { return none }
  Published { date, rows } = try @published.last_where(each => each.date <= known)
  var first: Int = slot, last: Int = slot
  while first > 0 and rows[first - 1] == rows[slot] { first -= 1 }
  while last < 3 and rows[last + 1] == rows[slot] { last += 1 }
  "# published {june(date)}\n{rows[slot].file(first, last)}"
}
