test "a publication is known from its own date on" {
  dates: List<Day> = [20, 10]
  expect known_on(dates, 9) is none
  expect known_on(dates, each(10, 19)) == 10
  expect known_on(dates, each(20, days.last_day)) == 20
  expect known_on([], 20) is none
}

test "on the store's first day, earlier publications can be loaded in order" {
  history = History { dates: [10, 20], created: 30 }
  expect history.refusal(each(21, 30), today: 30) is none
  expect history.refusal(each(5, 15, 20), today: 30) == :not_after(20)
  expect history.refusal(31, today: 30) == :in_the_future
}

test "after that, a publication is dated today" {
  history = History { dates: [10, 20], created: 30 }
  expect history.refusal(31, today: 31) is none
  expect history.refusal(each(21, 30), today: 31) == :backdated
}

test "a past day after the latest publication is unsettled until the first day has ended" {
  history = History { dates: [10, 20], created: 30 }
  expect history.is_unsettled(each(21, 29), today: 30)
  expect not history.is_unsettled(each(5, 15, 20, 30), today: 30)
  expect not history.is_unsettled(each(21, 30), today: 31)

  // A clock that has gone back will reach the first day again.
  expect history.is_unsettled(21, today: 25)
}

test "a clock that has gone back can't publish before the latest publication" {
  expect History { dates: [10, 20], created: 10 }.refusal(15, today: 15) == :not_after(20)
}
