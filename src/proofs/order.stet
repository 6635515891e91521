// The lemmas behind the claims in order.stet.
part of order

proof fn swap_shows(
  periods: [Period],
  labels: [Label],
  rows: [Row],
  one: Size,
  other: Size,
  earlier: Int,
  later: Int,
) {
  require is_numbering(periods, labels, rows) and one < rows.size and other < rows.size
  require precedes(rows[one], earlier, later) and precedes(rows[other], later, earlier)
  claim not keep_their_order(periods)
}

proof fn no_swap_hides(periods: [Period], labels: [Label], rows: [Row]) {
  require is_numbering(periods, labels, rows)
  require every name in 0..labels.size { keeps_its_place(rows, name) }
  claim keep_their_order(periods)

  prove every one in 0..rows.size {
    every other in 0..rows.size { agree(periods[one].values, periods[other].values) }
  } by {
    rows_agree(labels, rows[one], periods[one].values, rows[other], periods[other].values)
  }
}

proof fn rows_agree(
  labels: [Label],
  one: [Size],
  one_values: [Value],
  other: [Size],
  other_values: [Value],
) {
  require labels.all_distinct(label => label)
  require stands_for(one, one_values, labels) and stands_for(other, other_values, labels)
  require every name in one {
    every rival in one {
      not (precedes(one, rival, name) and precedes(other, name, rival))
    }
  }

  claim agree(one_values, other_values)
}
