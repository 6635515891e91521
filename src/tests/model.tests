// A model of a store, written from SPEC.md and NOTES.md. It shares no code with the program.

// The rules apply on four days. The first and the last also stand for the rest of the calendar.
pub type Slot = Int where 0 <= it <= 3

pub const slot_dates = ["2024-02-28", "2024-02-29", "2024-03-01", "2024-03-02"]

// Each pair of these thresholds rises, apart from a `low` of 2 with a `top` of 2.
type Rate = Int where 0 <= it <= 2
type Low = Int where 0 <= it <= 2
type Top = Int where 2 <= it <= 4

pub data Row { rate: Rate, low: Low, top: Top }

// The values that a history may have.
pub table Name | words: Str         | unit: Str {
  basic        | "rate basic"       | "%"
  top_rate     | "rate top"         | "%"
  low          | "threshold low"    | ""
  middle       | "threshold middle" | ""
  top          | "threshold top"    | ""
}

// What's in force on a day, in order.
type Listing = List<(Name, Int)>

fn Row.listing(self) -> Listing { [(:basic, @rate), (:low, @low), (:top, @top)] }

type Figure = Int where 0 <= it <= 4

pub type Verb = plain(Figure) | last(Figure) | before(Figure, Name) | after(Figure, Name) | abolish

// One amendment file.
pub data Reform { one_end: Slot, other_end: Slot, lines: List<(Name, Verb)> } where lines.size <= 3

// One that has only plain lines.
pub data Change { one_end: Slot, other_end: Slot, rate: Rate?, low: Low?, top: Top? }

fn dates_text(first: Int, last: Int) -> Text {
  from = if first == 0 { "0000-01-01" } else { slot_dates[first] }
  until = if last == 3 { "9999-12-31" } else { slot_dates[last] }
  "from {from}\nuntil {until}\n"
}

fn period_file(listing: Listing, first: Int, last: Int) -> Text {
  lines = listing.map(((name, amount)) => "{name.words} {amount}{name.unit}\n").join("")
  "{dates_text(first, last)}{if listing.is_empty() { "none\n" } else { lines }}"
}

pub fn Row.file(self, first: Int, last: Int) -> Text { period_file(@listing(), first, last) }

// The names are in another order than the rules have them.
pub fn Change.reform(self) -> Reform {
  var lines = List<(Name, Verb)>()
  if @top is some(top) { lines.push((:top, :plain(top))) }
  if @low is some(low) { lines.push((:low, :plain(low))) }
  if @rate is some(rate) { lines.push((:basic, :plain(rate))) }
  Reform { one_end: @one_end, other_end: @other_end, lines }
}

pub fn Reform.file(self) -> Text {
  var text = dates_text(min(@one_end, @other_end), max(@one_end, @other_end))
  for (name, verb) in @lines {
    text.add(match verb {
      :plain(amount) => "{name.words} {amount}{name.unit}\n"
      :last(amount) => "introduce {name.words} {amount}{name.unit}\n"
      :before(amount, other) => "introduce {name.words} {amount}{name.unit} before {other.words}\n"
      :after(amount, other) => "introduce {name.words} {amount}{name.unit} after {other.words}\n"
      :abolish => "abolish {name.words}\n"
    })
  }

  text
}

fn place_of(listing: Listing, name: Name) -> Int? { listing.find_where(entry => entry.0 == name) }

// Returns none if the line is refused on this day.
fn after_line(take listing: Listing, name: Name, verb: Verb) -> Listing? {
  match (verb, place_of(listing, name)) {
    (:plain(amount), some(at)) => listing[at] = (name, amount)
    (:plain(_), none) => return none
    (:abolish, _) => listing.retain(entry => entry.0 != name)
    (:last(amount) | :before(amount, _) | :after(amount, _), some(at)) => if listing[at].1
        != amount {
      return none
    }
    (:last(amount), none) => listing.push((name, amount))
    (:before(amount, other), none) => listing.insert(try place_of(listing, other), (name, amount))
    (:after(amount, other), none) =>
      listing.insert((try place_of(listing, other)) + 1, (name, amount))
  }

  listing
}

fn is_publishable(rows: [Listing]) -> Bool {
  for row in rows {
    for at, (later, higher) in row {
      for (earlier, lower) in row[..at] {
        if earlier.unit == "" and later.unit == "" and lower >= higher { return false }
        for other in rows {
          if place_of(other, earlier) is some(first)
              and place_of(other, later) is some(second)
              and second < first {
            return false
          }
        }
      }
    }
  }

  true
}

// Publications are dated by their day in June 2026.
pub fn june(day: Int) -> Text { "2026-06-{day.zero_pad(2)}" }

data Published { date: Int, rows: List<Listing> }

pub type Model {
  pub today: Int,
  pub readonly first_day: Int? = none,
  published: List<Published> = [],
}

pub fn Model.new(today: Int) -> Model { Model { today } }

pub type Outcome = published | unchanged | refused

pub fn Model.init(edit self, given: [Row; 4], date: Int) -> Outcome {
  rows = given.map(row => row.listing())
  latest = @published.last() else return @publish(rows, date)
  if latest.rows == rows { :unchanged } else { :refused }
}

// Returns none if a line is refused.
fn after_changes(take rows: List<Listing>, changes: [Reform]) -> List<Listing>? {
  for change in changes {
    if change.lines.is_empty()
        or Set.of(change.lines.map(line => line.0)).size < change.lines.size {
      return none
    }

    for (name, verb) in change.lines {
      if verb == :abolish and rows.all(row => place_of(row, name) is none) { return none }
      for at in min(change.one_end, change.other_end)..=max(change.one_end, change.other_end) {
        rows[at] = try after_line(rows[at], name, verb)
      }
    }
  }

  rows
}

pub fn Model.amend(edit self, changes: [Reform], date: Int) -> Outcome {
  latest = @published.last() else return :refused
  rows = after_changes(latest.rows, changes) else return :refused
  is_repeat = @published.get(@published.size - 2) is some(previous)
    and after_changes(previous.rows, changes) == latest.rows
  if rows == latest.rows or is_repeat { :unchanged } else { @publish(rows, date) }
}

fn Model.publish(edit self, rows: [Listing], date: Int) -> Outcome {
  first_day = @first_day else @today
  if not is_publishable(rows) { return :refused }
  if date > @today or (date < @today and @today != first_day) { return :refused }
  if @published.any(earlier => earlier.date >= date) { return :refused }

  @first_day = first_day
  @published.push(Published { date, rows })
  :published
}

// What `show` prints, or none if it has no answer.
pub fn Model.show(self, slot: Slot, known: Int) -> Text? {
  if known > @today { return none }
  may_be_loaded = @today == @first_day and @published.all(each => each.date < known)
  if known < @today and may_be_loaded { return none }
  Published { date, rows } = try @published.last_where(each => each.date <= known)
  var first: Int = slot, last: Int = slot
  while first > 0 and rows[first - 1] == rows[slot] { first -= 1 }
  while last < 3 and rows[last + 1] == rows[slot] { last += 1 }
  "# published {june(date)}\n{period_file(rows[slot], first, last)}"
}

fn amount_of(listing: Listing, name: Name) -> Int? { listing[try place_of(listing, name)].1 }

// What `show --sources` prints, or none if it has no answer. This goes forward through the whole
// history, and keeps each value's last change.
pub fn Model.show_sources(self, slot: Slot, known: Int) -> Text? {
  var text = try @show(slot, known)
  for name in Name.all {
    var amount: Int? = none, comment = ""
    for Published { date, rows } in @published.filter(each => each.date <= known) {
      now = amount_of(rows[slot], name)
      if now == amount { continue }
      comment = "published {june(date)}"
      if amount is some(was) { comment.add(", was {was}{name.unit}") }
      amount = now
    }

    if amount is some(shown) {
      line = "{name.words} {shown}{name.unit}"
      text = text.replace("\n{line}\n", "\n{line} # {comment}\n")
    }
  }

  text
}
