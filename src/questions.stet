// Which publication answers a question, or why none does.
import ./days { Day }
import ./history { History, known_on }
import ./publication { Publication }
import ./store { Store }

pub type NoAnswer =
  | nothing_known(Day)
  | not_known_yet(Day)
  | unsettled(Day, first_day: Day)
  | wrong_clock(latest: Day, today: Day)

NoAnswer is Shown {
  fn text(self) -> Text {
    match self {
      :nothing_known(day) => "nothing had been published by {days.text(day)}"
      :not_known_yet(day) => "nobody can say yet what will be known on {days.text(day)}"
      :unsettled(day, first_day) => "what was known on {days.text(day)} isn't settled until the store's first day, {days.text(first_day)}, has ended"
      :wrong_clock(latest, today) => "the latest publication is dated {days.text(latest)}, but today is {days.text(today)}: check the clock"
    }
  }
}

// Whether `found` is the publication that the store gave for the day `known`, and is the right one.
spec fn is_answer(store: Store, known: Day, found: Publication) -> Bool {
  known <= store.today
    and found.stamp.date == known_on(store.dates, known)
    and any Store.as_known_on(_, day) returned given { day == known and given == found }
}

// Whether no publication that's allowed from now on could change what was known on that day.
spec fn is_final(store: Store, known: Day, created: Day) -> Bool {
  History { dates: store.dates, created }.is_closed_through(known, store.today)
}

// Whether the reason that's given for having no answer is true.
spec fn is_justified(reason: NoAnswer, store: Store, asked: Day?) -> Bool {
  match reason {
    :nothing_known(day) => day == (asked else store.today)
      and known_on(store.dates, day) is none
      and Store.as_known_on returned _
    :not_known_yet(day) => day == asked and day > store.today
    :unsettled(day, created) => day == asked
      and day < store.today
      and not is_final(store, day, created)
      and any Store.as_known_on(_, _) returned some(found) { created == found.stamp.store_created }
    :wrong_clock(latest, today) =>
      asked is none and latest == store.dates.max() and today == store.today and latest > today
  }
}

// Returns the publication that was known on the day `asked`, or else the latest.
pub fn known_publication(store: Store, asked: Day?) -> Publication {
  claim before Store.as_known_on(opened, _) { identical(opened, store) }
  claim if succeeds { store.present.has(result.stamp.date) }
  claim if succeeds { is_answer(store, asked else store.today, result) }
  claim if fails NoAnswer(reason) { is_justified(reason, store, asked) }

  // The harm: an answer about a day that has ended may never change.
  claim if succeeds and asked is some(day) and day != store.today {
    is_final(store, day, result.stamp.store_created)
  }

  // The harm: whatever the clock says, a question with no known date never gets a superseded
  // figure, nor hears that nothing was published.
  claim if asked is none and succeeds { result.stamp.date == store.dates.max() }
  claim if asked is none and fails NoAnswer.nothing_known(_) { store.dates.is_empty() }

  if asked is some(day) { known_then(store, day) } else { known_now(store) }
}

fn known_then(store: Store, day: Day) -> Publication {
  if day > store.today { fail NoAnswer.not_known_yet(day) }
  found = store.as_known_on(day) else fail NoAnswer.nothing_known(day)
  created = found.stamp.store_created
  if History { dates: store.dates, created }.is_unsettled(day, store.today) {
    fail NoAnswer.unsettled(day, created)
  }

  found
}

fn known_now(store: Store) -> Publication {
  // This comes first, so that a stray folder is reported as damage and not blamed on the clock.
  found = store.as_known_on(store.today)
  if store.dates.max() is some(latest) and latest > store.today {
    fail NoAnswer.wrong_clock(latest, store.today)
  }

  found else fail NoAnswer.nothing_known(store.today)
}
