// Which publication set each of a day's values.
import ./days { Day }
import ./publication { Publication }
import ./rule_file
import ./store { Store }
import ./timeline { Period }
import ./values { Amount, Kind, Label, Value, amount_in, format_amount }

// The publication that changed a value, and the amount that the one before it had in force.
pub data Source { date: Day, was: Amount? }

fn Source.describe(self, kind: Kind) -> Text {
  published = "published {days.text(@date)}"
  if @was is some(amount) { "{published}, was {format_amount(kind, amount)}" } else { published }
}

pub fn format(period: Period, sources: [Source]) -> Text {
  comments = List.filled_by(sources.size, at => sources[at].describe(period.values[at].label.kind))
  rule_file.format_with_comments(period, comments)
}

spec fn amount_on(published: Publication?, day: Day, label: Label) -> Amount? {
  found = published else return none
  amount_in(found.timeline.period_on(day).values, label)
}

// Whether each publication from the date `since` up to `shown` was read, and has `value` on `day`.
spec fn is_kept_since(
  store: Store,
  shown: Publication,
  day: Day,
  value: Value,
  since: Day,
) -> Bool {
  since <= shown.stamp.date and store.present.has(since) and every date in store.present {
    if since <= date < shown.stamp.date {
      any Store.load_previous(_, _) returned some(found) {
        found.stamp.date == date and amount_on(found, day, value.label) == value.amount
      }
    }
  }
}

// Whether the publication before the source had `was` on `day`, and that isn't the value's amount.
spec fn is_changed_by(source: Source, day: Day, value: Value) -> Bool {
  source.was != value.amount
    and any Store.load_previous(_, stamp) returned earlier {
      stamp.date == source.date and amount_on(earlier, day, value.label) == source.was
    }
}

// Returns a source for each value that `shown` has on `day`. It goes back only as far as it has
// to, so that damage to older publications doesn't stop an answer.
pub fn find(store: Store, shown: Publication, day: Day) -> List<Source> {
  proved require store.present.has(shown.stamp.date)
  claim before Store.load_previous(opened, _) { identical(opened, store) }
  claim if succeeds { result.size == shown.timeline.period_on(day).values.size }

  // The source gave the value its amount, and no later publication has changed that.
  claim if succeeds {
    every at, value in shown.timeline.period_on(day).values {
      is_changed_by(result[at], day, value)
        and is_kept_since(store, shown, day, value, result[at].date)
    }
  }

  in_force = shown.timeline.period_on(day).values
  var sources = List.filled<Source?>(in_force.size, none), later = shown.stamp
  while sources.has(none) {
    invariant sources.size == in_force.size
    invariant every at, value in in_force {
      is_kept_since(store, shown, day, value, sources[at]?.date else later.date)
        and if sources[at] is some(source) { is_changed_by(source, day, value) }
    }

    earlier = store.load_previous(later)
    amounts = amounts_on(earlier, day)
    for at, value in in_force {
      was = amounts.get(value.label)
      if sources[at] is none and was != value.amount {
        sources[at] = Source { date: later.date, was }
      }
    }

    later = earlier?.stamp else break
  }

  sources.map(source => source else panic("the first publication changed all of its values"))
}

// Before the first publication, nothing is in force.
fn amounts_on(published: Publication?, day: Day) -> Map<Label, Amount> {
  claim every label: Label { result.get(label) == amount_on(published, day, label) }

  found = published else return Map()
  Map.of(found.timeline.period_on(day).values, value => (value.label, value.amount))
}
