// The second date: when something may be published, and which publication was known on a day.
import ./days { Day }

pub data History {
  // The dates of the publications so far.
  dates: List<Day>,
  // The day on which the store was created, by the clock.
  created: Day,
}

// Returns the date of the latest publication that had appeared by the end of the day `known`.
pub fn known_on(dates: [Day], known: Day) -> Day? {
  claim (result is none) == every date in dates { date > known }
  claim if result is some(found) {
    dates.has(found) and found <= known and every date in dates { date <= found or date > known }
  }

  dates.filter(date => date <= known).max()
}

pub type Refusal = in_the_future | not_after(latest: Day) | backdated

Refusal is Shown {
  fn text(self) -> Text {
    match self {
      :in_the_future => "a publication can't be dated in the future"
      :not_after(latest) =>
        "a publication has to be dated after the latest one, {days.text(latest)}"
      :backdated =>
        "a publication can be dated in the past only on the day that the store is created"
    }
  }
}

pub spec fn History.allows(self, date: Day, today: Day) -> Bool {
  (date == today or (date < today and today == @created))
    and every earlier in @dates { earlier < date }
}

// Whether nothing may be published under `known` or an earlier date, today or on any later day.
pub spec fn History.is_closed_through(self, known: Day, today: Day) -> Bool {
  every date: Day {
    every day: Day {
      if day >= today and @allows(date, day) { date > known }
    }
  }
}

// Returns why nothing may be published under `date` today, or none if it may.
pub fn History.refusal(self, date: Day, today: Day) -> Refusal? {
  claim (result is none) == @allows(date, today)

  if date > today { return :in_the_future }
  if @dates.max() is some(latest) and date <= latest { return :not_after(latest) }
  if date < today and today != @created { return :backdated }
  none
}

// Whether `known` has ended, and yet can still get a publication by backdating.
pub fn History.is_unsettled(self, known: Day, today: Day) -> Bool {
  claim result == (known < today and not @is_closed_through(known, today))

  known < today and today <= @created and @dates.all(date => date < known)
}

// Once a day has a publication, or one has followed it, what was known on that day is settled,
// whatever the clock says. `later` is the dates after one more publication.
pub proof fn published_days_are_settled(history: History, date: Day, today: Day, later: [Day]) {
  require history.allows(date, today), is_permutation(later, history.dates + [date])
  claim every known: Day {
    if known < date or history.dates.any(published => known <= published) {
      known_on(later, known) == known_on(history.dates, known)
    }
  }
}

// That limit is exact: from its own date on, the new publication is what was known, even if it's
// backdated. That's why an unsettled day has no answer.
pub proof fn later_days_change(history: History, date: Day, today: Day, later: [Day]) {
  require history.allows(date, today), is_permutation(later, history.dates + [date])
  claim every known: Day {
    if known >= date {
      known_on(later, known) == date and known_on(history.dates, known) != date
    }
  }
}

// Except on the store's first day, what was known on any day that has ended is settled too.
pub proof fn past_days_are_settled(history: History, date: Day, today: Day, later: [Day]) {
  require history.allows(date, today), is_permutation(later, history.dates + [date])
  require today != history.created
  claim every known: Day {
    if known < today { known_on(later, known) == known_on(history.dates, known) }
  }
}
