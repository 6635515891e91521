import ./samples { rate, threshold }

test "rates don't take part in the order of thresholds" {
  expect find_disorder([]) is none
  expect find_disorder([threshold("a", 1), rate("x", 90), threshold("b", 2), rate("y", 0)]) is none
}

test "a threshold has to be above the one before it, and not just equal" {
  later = threshold("c", each(5, 4.9999, -1))
  expect find_disorder([threshold("a", 1), threshold("b", 5), rate("x", 0), later])
    == Disorder { earlier: threshold("b", 5), later }
}

test "labels are compared by kind, name and position" {
  both = [rate("a", 1), rate("b", 2)]
  expect have_same_labels(both, [rate("a", 8), rate("b", 9)])
  expect not have_same_labels(both, [rate("b", 2), rate("a", 1)])
  expect not have_same_labels(both, [rate("a", 1), threshold("b", 2)])
  expect not have_same_labels(both, [rate("a", 1)])
}
