// Finds two values that change places from one period to another.
//
// Every question runs this, so it mustn't try all pairs of names or of periods. It guesses one
// order for all the names, and only looks closely at those that some period lists out of that
// order. Such a name needn't be at fault: a before b, b before c and c before a is allowed.
import ./days { Span }
import ./timeline { Period, lists_each_once }
import ./values { Label, Value, have_same_labels }

// Whether any two values that both list are in the same order in both.
spec fn agree(one: [Value], other: [Value]) -> Bool {
  every later in 0..one.size {
    every earlier in 0..later {
      every at in 0..other.size {
        if other[at].label == one[earlier].label {
          every ahead in 0..at { other[ahead].label != one[later].label }
        }
      }
    }
  }
}

pub spec fn keep_their_order(periods: [Period]) -> Bool {
  opaque
  every one in periods {
    every other in periods { agree(one.values, other.values) }
  }
}

// The period `one` lists `earlier` before `later`, and then `other` has them the other way around.
pub data Swap { earlier: Label, later: Label, one: Span, other: Span }

Swap is Shown {
  fn text(self) -> Text {
    "{@earlier} is listed before {@later} from {@one}, but after it from {@other}"
  }
}

pub fn check(periods: [Period]) {
  proved require lists_each_once(periods)
  claim succeeds == keep_their_order(periods)

  if periods.all(period => have_same_labels(period.values, periods[0].values)) { return }

  (labels, rows) = numbered(periods)
  is_suspect = out_of_order(rows, guess_ranks(rows, labels.size))
  for name, places in places_of(rows, is_suspect) {
    if find_on_both_sides(rows, places, labels.size) is some(found) {
      (earlier, later) = if found.leads_in < found.follows_in {
        (found.name, name)
      } else {
        (name, found.name)
      }

      fail Swap {
        earlier: labels[earlier],
        later: labels[later],
        one: periods[min(found.leads_in, found.follows_in)].span,
        other: periods[max(found.leads_in, found.follows_in)].span,
      }
    }
  }
}

// A period's names, in order. Each is a position in a list of all the labels.
type Row = List<Size>

fn numbered(periods: [Period]) -> (List<Label>, List<Row>) {
  var labels = List<Label>(), numbers = Map<Label, Size>(), rows = List<Row>()
  for period in periods {
    var row = Row()
    for value in period.values {
      if numbers.get(value.label) is some(number) {
        row.push(number)
      } else {
        row.push(labels.size)
        numbers[value.label] = labels.size
        labels.push(value.label)
      }
    }

    rows.push(row)
  }

  (labels, rows)
}

// A depth-first topological sort: if one order suits every row, the ranks rise along each. A poor
// guess only costs time.
fn guess_ranks(rows: [Row], name_count: Size) -> List<Int> {
  claim result.size == name_count

  var followers = List.filled(name_count, Row())
  for row in rows {
    for at in 1..row.size { followers[row[at - 1]].push(row[at]) }
  }

  var ranks = List.filled(name_count, 0), is_seen = List.filled(name_count, false)
  var next_rank: Int = name_count, path = Row()
  for start in 0..name_count {
    if not replace(edit is_seen[start], true) { path.push(start) }
    while path.last() is some(name) {
      if followers[name].pop() is some(next) {
        if not replace(edit is_seen[next], true) { path.push(next) }
      } else {
        ranks[name] = next_rank
        next_rank -= 1
        _ = path.pop()
      }
    }
  }

  ranks
}

// Marks each name that some row lists after one whose rank isn't lower. Of two names that change
// places, that marks at least one.
fn out_of_order(rows: [Row], ranks: [Int]) -> List<Bool> {
  var is_marked = List.filled(ranks.size, false)
  for row in rows {
    var highest = Int.min_value()
    for name in row {
      if ranks[name] > highest { highest = ranks[name] } else { is_marked[name] = true }
    }
  }

  is_marked
}

data Place { row: Size, at: Size }

// For each name that's wanted, every place where it's listed.
fn places_of(rows: [Row], is_wanted: [Bool]) -> List<List<Place>> {
  var places = List.filled(is_wanted.size, List<Place>())
  for row, names in rows {
    for at, name in names {
      if is_wanted[name] { places[name].push(Place { row, at }) }
    }
  }

  places
}

// A name, a row in which it's before another, and a row in which it's after that one.
data OnBothSides { name: Size, leads_in: Size, follows_in: Size }

// Finds a name that's before one of these places and after another.
fn find_on_both_sides(rows: [Row], places: [Place], name_count: Size) -> OnBothSides? {
  if places.is_empty() { return none }

  var leads = List.filled(name_count, false)
  for place in places {
    for name in rows[place.row][..place.at] { leads[name] = true }
  }

  for place in places {
    if rows[place.row][place.at + 1..].first_where(each => leads[each]) is some(name) {
      other = places.first_where(each => rows[each.row][..each.at].has(name))
        else panic("a name is only marked for a place that it's before")
      return OnBothSides { name, leads_in: other.row, follows_in: place.row }
    }
  }

  none
}
