import ./samples { rate }

// Each word is a period of one day, from 1970-01-01 on, and each of its letters is a rate.
fn periods_of(words: [Text]) -> List<Period> {
  var periods = List<Period>()
  for at, word in words {
    var values = List<Value>()
    for letter in word.chars { values.push_unique(rate("{letter}", 1)) }
    periods.push(Period { span: Span { first: at, last: at }, values })
  }

  periods
}

fn verdict(words: [Text]) -> Text {
  check(periods_of(words)) catch swap { return "{swap}" }
  "in order"
}

test "two values can't change places, even if neither they nor their periods are neighbors" {
  expect verdict(["axb", "", "a", "bya"])
    == "rate a is listed before rate b from 1970-01-01 to 1970-01-01, but after it from 1970-01-04 to 1970-01-04"
}

test "order is compared pair by pair, so no one order has to suit every period" {
  expect verdict(["ab", "bc", "ca"]) == "in order"
  expect verdict(["ab", "bc", "ca", "abc"]) != "in order"
}

test "if one order suits every period, no name needs a closer look" {
  (labels, rows) = numbered(periods_of(["ce", "", "ae", "bd", "ab", "cd", "bc", "de"]))
  expect not out_of_order(rows, guess_ranks(rows, labels.size)).has(true)
}

type Letter = a | b | c | d | e | f

fn lists_before(period: Period, earlier: Label, later: Label) -> Bool {
  labels = period.values.map(value => value.label)
  labels.find(earlier) is some(at) and labels[at + 1..].has(later)
}

test "the check agrees with trying every pair, and what it reports is so" (
  words: [[Letter?; 3]; 5],
) {
  periods = periods_of(words.map(word => word.filter_map(letter => letter?.name).join("")))
  check(periods) catch swap {
    expect lists_before(periods[swap.one.first], swap.earlier, swap.later)
    expect lists_before(periods[swap.other.first], swap.later, swap.earlier)
    return
  }

  for one in periods {
    for at, later in one.values {
      for earlier in one.values[..at] {
        expect not periods.any(other => lists_before(other, later.label, earlier.label))
      }
    }
  }
}
