// Which publication set each of a day's values.
import ./days { Day }
import ./publication { Publication }
import ./rule_file
import ./store { Store }
import ./timeline { Period }
import ./values { Amount, Kind, Label, format_amount }

// The publication that changed a value, and the amount that the one before it had in force.
pub data Source { date: Day, was: Amount? }

fn Source.describe(self, kind: Kind) -> Text {
  published = "published {days.text(@date)}"
  if @was is some(amount) { "{published}, was {format_amount(kind, amount)}" } else { published }
}

pub fn format(period: Period, sources: [Source]) -> Text {
  comments = List.filled_by(sources.size, at => sources[at].describe(period.values[at].label.kind))
  rule_file.format_with_comments(period, comments)
}

// Returns a source for each value that `shown` has on `day`. It goes back only as far as it has
// to, so that damage to older publications doesn't stop an answer.
pub fn find(store: Store, shown: Publication, day: Day) -> List<Source> {
  listed = shown.timeline.period_on(day).values
  var sources = List.filled<Source?>(listed.size, none), later = shown.stamp
  while sources.has(none) {
    earlier = store.load_previous(later)
    amounts = amounts_on(earlier, day)
    for at, value in listed {
      was = amounts.get(value.label)
      if sources[at] is none and was != value.amount {
        sources[at] = Source { date: later.date, was }
      }
    }

    later = earlier?.stamp else break
  }

  sources.map(source => source else panic("the first publication changed all of its values"))
}

// Before the first publication, nothing is in force.
fn amounts_on(published: Publication?, day: Day) -> Map<Label, Amount> {
  found = published else return Map()
  Map.of(found.timeline.period_on(day).values, value => (value.label, value.amount))
}
