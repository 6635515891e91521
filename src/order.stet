// Finds two values that change places from one period to another.
//
// Every question runs this, so it mustn't try all pairs of names or of periods. It guesses one
// order for all the names, and only looks closely at those that some period lists out of that
// order. Such a name needn't be at fault: a before b, b before c and c before a is allowed.
part proofs/order

import ./days { Span }
import ./timeline { Period, lists_each_once }
import ./values { Label, Value, have_same_labels }

// Whether any two values that both list are in the same order in both.
spec fn agree(one: [Value], other: [Value]) -> Bool {
  every later in 0..one.size {
    every earlier in 0..later {
      every at in 0..other.size {
        if other[at].label == one[earlier].label {
          every ahead in 0..at { other[ahead].label != one[later].label }
        }
      }
    }
  }
}

pub spec fn keep_their_order(periods: [Period]) -> Bool {
  opaque
  every one in periods {
    every other in periods { agree(one.values, other.values) }
  }
}

// The period `one` lists `earlier` before `later`, and then `other` has them the other way around.
pub data Swap { earlier: Label, later: Label, one: Span, other: Span }

Swap is Shown {
  fn text(self) -> Text {
    "{@earlier} is listed before {@later} from {@one}, but after it from {@other}"
  }
}

pub fn check(periods: [Period]) {
  proved require lists_each_once(periods)
  claim succeeds == keep_their_order(periods)

  if periods.all(period => have_same_labels(period.values, periods[0].values)) { return }

  (labels, rows) = numbered(periods)
  is_suspect = out_of_order(rows, guess_ranks(rows, labels.size))
  var last_led = List.filled(labels.size, -1)
  for name, occurrences in occurrences_of(rows, is_suspect) {
    // Each suspect so far has been cleared.
    invariant every done in 0..name {
      if is_suspect[done] { keeps_its_place(rows, done) }
    }

    if is_suspect[name]
        and find_on_both_sides(rows, name, occurrences, edit last_led) is some(found) {
      proof swap_shows(periods, labels, rows, found.leads_in, found.follows_in, found.name, name)
      (earlier, later) = if found.leads_in < found.follows_in {
        (found.name, name)
      } else {
        (name, found.name)
      }

      fail Swap {
        earlier: labels[earlier],
        later: labels[later],
        one: periods[min(found.leads_in, found.follows_in)].span,
        other: periods[max(found.leads_in, found.follows_in)].span,
      }
    }
  }

  // Any swap would involve a suspect, so the other names keep their places too.
  prove every name in 0..labels.size { keeps_its_place(rows, name) }
  proof no_swap_hides(periods, labels, rows)
}

// A period's names, in order. Each is a position in a list of all the labels.
type Row = List<Size>

spec fn all_below(rows: [Row], name_count: Int) -> Bool {
  every row in rows {
    every name in row { name < name_count }
  }
}

spec fn stands_for(row: [Size], values: [Value], labels: [Label]) -> Bool {
  row.size == values.size and every at in 0..row.size {
    row[at] < labels.size and labels[row[at]] == values[at].label
  }
}

spec fn is_numbering(periods: [Period], labels: [Label], rows: [Row]) -> Bool {
  labels.all_distinct(label => label)
    and rows.size == periods.size
    and every at in 0..rows.size { stands_for(rows[at], periods[at].values, labels) }
}

spec fn precedes(row: [Size], earlier: Int, later: Int) -> Bool {
  any at in 0..row.size {
    row[at] == later and any ahead in 0..at { row[ahead] == earlier }
  }
}

// Whether no name is before this one in one row and after it in another.
spec fn keeps_its_place(rows: [Row], name: Int) -> Bool {
  every one in rows {
    every other in rows {
      every rival: Size {
        not (precedes(one, rival, name) and precedes(other, name, rival))
      }
    }
  }
}

spec fn is_index(numbers: Map<Label, Size>, labels: [Label]) -> Bool {
  (every label in labels { numbers.has(label) })
    and every label, number in numbers { number < labels.size and labels[number] == label }
}

fn numbered(periods: [Period]) -> (List<Label>, List<Row>) {
  claim is_numbering(periods, result.0, result.1)

  var labels = List<Label>(), numbers = Map<Label, Size>(), rows = List<Row>()
  for position, period in periods {
    invariant is_numbering(periods[..position], labels, rows) and is_index(numbers, labels)

    var row = Row()
    for at, value in period.values {
      invariant is_numbering(periods[..position], labels, rows) and is_index(numbers, labels)
      invariant stands_for(row, period.values[..at], labels)

      if numbers.get(value.label) is some(number) {
        row.push(number)
      } else {
        row.push(labels.size)
        numbers[value.label] = labels.size
        labels.push(value.label)
      }
    }

    rows.push(row)
  }

  (labels, rows)
}

// A depth-first topological sort: if one order suits every row, the ranks rise along each. A poor
// guess only costs time.
fn guess_ranks(rows: [Row], name_count: Size) -> List<Int> {
  claim result.size == name_count

  var followers = List.filled(name_count, Row())
  for row in rows {
    for at in 1..row.size { followers[row[at - 1]].push(row[at]) }
  }

  var ranks = List.filled(name_count, 0), is_seen = List.filled(name_count, false)
  var next_rank: Int = name_count, path = Row()
  for start in 0..name_count {
    if not replace(edit is_seen[start], true) { path.push(start) }
    while path.last() is some(name) {
      if followers[name].pop() is some(next) {
        if not replace(edit is_seen[next], true) { path.push(next) }
      } else {
        ranks[name] = next_rank
        next_rank -= 1
        _ = path.pop()
      }
    }
  }

  ranks
}

spec fn is_ranked(row: [Size], ranks: [Int], is_excused: [Bool]) -> Bool {
  is_excused.size == ranks.size
    and (every name in row { name < ranks.size })
    and every at in 0..row.size {
      every ahead in 0..at { is_excused[row[at]] or ranks[row[ahead]] < ranks[row[at]] }
    }
}

// Marks each name that some row lists after one whose rank isn't lower. Of two names that change
// places, that marks at least one.
fn out_of_order(rows: [Row], ranks: [Int]) -> List<Bool> {
  proved require all_below(rows, ranks.size)
  claim result.size == ranks.size
  claim every row in rows { is_ranked(row, ranks, result) }

  var is_marked = List.filled(ranks.size, false)
  for row in rows {
    var highest = Int.min_value()
    for name in row {
      if ranks[name] > highest { highest = ranks[name] } else { is_marked[name] = true }
    }
  }

  is_marked
}

// Where a name is listed: in which row, and how far along it.
data Occurrence { row: Size, at: Size }

spec fn only_hold(rows: [Row], occurrences: [Occurrence], name: Int) -> Bool {
  every occurrence in occurrences {
    occurrence.row < rows.size
      and occurrence.at < rows[occurrence.row].size
      and rows[occurrence.row][occurrence.at] == name
  }
}

spec fn miss_none(rows: [Row], occurrences: [Occurrence], name: Int) -> Bool {
  every row in 0..rows.size {
    every at in 0..rows[row].size {
      if rows[row][at] == name { occurs_at(occurrences, row, at) }
    }
  }
}

spec fn occurs_at(occurrences: [Occurrence], row: Int, at: Int) -> Bool {
  any occurrence in occurrences { occurrence.row == row and occurrence.at == at }
}

// For each name that's wanted, everywhere that it's listed.
fn occurrences_of(rows: [Row], is_wanted: [Bool]) -> List<List<Occurrence>> {
  proved require all_below(rows, is_wanted.size)
  claim result.size == is_wanted.size
  claim every name, occurrences in result { only_hold(rows, occurrences, name) }
  claim every name, occurrences in result {
    if is_wanted[name] { miss_none(rows, occurrences, name) }
  }

  var occurrences = List.filled(is_wanted.size, List<Occurrence>())
  for row, names in rows {
    for at, name in names {
      invariant every done in 0..at {
        if is_wanted[names[done]] { occurs_at(occurrences[names[done]], row, done) }
      }

      if is_wanted[name] { occurrences[name].push(Occurrence { row, at }) }
    }
  }

  occurrences
}

// A name, a row in which it's before another, and a row in which it's after that one.
data OnBothSides { name: Size, leads_in: Size, follows_in: Size }

// Finds a name that's before `suspect` in one of its rows, and after it in another.
// `last_led` has the latest suspect that each name was seen before, so it never needs clearing.
fn find_on_both_sides(
  rows: [Row],
  suspect: Size,
  occurrences: [Occurrence],
  edit last_led: [Int],
) -> OnBothSides? {
  proved require all_below(rows, last_led.size)
  proved require only_hold(rows, occurrences, suspect) and miss_none(rows, occurrences, suspect)
  claim if result is none { keeps_its_place(rows, suspect) }
  claim if result is some(found) {
    found.leads_in < rows.size
      and found.follows_in < rows.size
      and precedes(rows[found.leads_in], found.name, suspect)
      and precedes(rows[found.follows_in], suspect, found.name)
  }

  for position, occurrence in occurrences {
    invariant every done in 0..position {
      every ahead in 0..occurrences[done].at {
        last_led[rows[occurrences[done].row][ahead]] == suspect
      }
    }

    row = rows[occurrence.row]
    for at in 0..occurrence.at { last_led[row[at]] = suspect }
  }

  for position, occurrence in occurrences {
    invariant every done in 0..position {
      every behind in occurrences[done].at + 1..rows[occurrences[done].row].size {
        last_led[rows[occurrences[done].row][behind]] != suspect
      }
    }

    if rows[occurrence.row][occurrence.at + 1..].first_where(each => last_led[each] == suspect)
        is some(name) {
      other = occurrences.first_where(each => rows[each.row][..each.at].has(name))
        else panic("a name is only marked for a row in which it's before the suspect")
      return OnBothSides { name, leads_in: other.row, follows_in: occurrence.row }
    }
  }

  none
}
