// The steps of each command. Each returns its output, so that the store is unlocked before a slow
// reader gets any of it.
import io
import ./amending { are_a_repeat, change_nothing, new_rules }
import ./amendment { Misfit }
import ./days { Day, Span }
import ./inputs { read_amendments, read_periods }
import ./order
import ./place { Place }
import ./printing
import ./publication { Publication }
import ./questions { known_publication }
import ./rule_file
import ./sources
import ./store { Access, Store }
import ./timeline { MisfitInAmendment, Timeline }

pub type Refusal =
  | misfit(file: Text, Misfit)
  | different_names(Span, Span)
  | already_started
  | no_publications(store: Text)

Refusal is Shown {
  fn text(self) -> Text {
    match self {
      :misfit(file, misfit) => "{file}: {misfit}"
      :different_names(one, other) => "the periods {one} and {other} don't list the same names in the same order (if the names are meant to differ, give --varying-names)"
      :already_started => "the store already has publications, so it can only be amended"
      :no_publications(store) => "there are no publications in {store}"
    }
  }
}

// An init that's cut short may leave an empty folder or none, so both get the same answer.
fn open_started(place: Place, access: Access) -> Store {
  store = Store.open(place, access) catch io.Error { reason: :missing, .. } {
    fail Refusal.no_publications("{place.path}")
  }

  if store.dates.is_empty() { fail Refusal.no_publications("{place.path}") }
  store
}

pub fn init(place: Place, files: [Path], date: Day?, names_may_vary: Bool) -> Text {
  // It publishes just what the files say, under the date that was asked for, in an empty store.
  claim before Store.publish(into, dated, rules) {
    into.dates.is_empty()
      and dated == (date else into.today)
      and last read_periods(files) returned given
      and rules == Timeline.of(given)
      and (names_may_vary or rules.has_fixed_names())
  }

  // If it succeeds without publishing, the latest publication already says that.
  claim if succeeds and Store.publish never called {
    last read_periods(files) returned given
      and last Store.latest returned some(found)
      and found.timeline == Timeline.of(given)
  }

  claim if succeeds { Store.publish never failed }

  timeline = Timeline.of(read_periods(files))

  // This is checked before the names, since its refusal says which two values are at fault.
  order.check(timeline.periods)
  if not names_may_vary and timeline.find_change_of_names() is some((one, other)) {
    fail Refusal.different_names(one, other)
  }

  store = Store.open_or_create(place)
  if store.latest() is some(latest) {
    // The same command again, as after a crash that hid whether it had finished.
    if latest.timeline == timeline { return printing.nothing_to_publish(latest) }
    fail Refusal.already_started
  }

  printing.published(store.publish(date else store.today, timeline))
}

// The amendments are applied in order, and only their result has to have rising thresholds.
pub fn amend(place: Place, files: [Path], date: Day?, is_dry_run: Bool) -> Text {
  // It publishes the latest rules with just these amendments, under the date that was asked for.
  claim before Store.publish(into, dated, rules) {
    not is_dry_run
      and dated == (date else into.today)
      and last read_amendments(files) returned changes
      and last Store.latest returned some(latest)
      and latest.timeline.becomes(changes, rules)
  }

  // If it succeeds without publishing, there was nothing to publish, or it's a dry run.
  claim if succeeds and not is_dry_run and Store.publish never called {
    last read_amendments(files) returned changes
      and last Store.latest returned some(latest)
      and (change_nothing(changes, latest) or are_a_repeat(changes, latest))
  }

  claim if succeeds { Store.publish never failed }
  claim before Store.open(_, access) { (access == :reading) == is_dry_run }

  // The files are read before the store is locked, since one may be a pipe that keeps us waiting.
  changes = read_amendments(files)
  store = open_started(place, if is_dry_run { :reading } else { :writing })
  latest = store.latest() else panic("a started store has a publication")
  rules = new_rules(store, latest, changes) catch MisfitInAmendment { amendment_index, misfit } {
    fail Refusal.misfit("{files[amendment_index]}", misfit)
  }

  timeline = take rules else return printing.nothing_to_publish(latest)
  dated = date else store.today
  if is_dry_run {
    return printing.all_periods("would publish", store.prepare(dated, timeline))
  }

  printing.published(store.publish(dated, timeline))
}

// Whether `found` is what was known on `asked` in the store at `place`.
spec fn was_known(place: Place, asked: Day?, found: Publication) -> Bool {
  any open_started(opened_place, _) returned opened {
    identical(opened_place, place) and any known_publication(store, day) returned answer {
      identical(store, opened) and day == asked and answer == found
    }
  }
}

pub fn show(place: Place, day: Day, known: Day?, with_sources: Bool) -> Text {
  // It prints the period that has the day, in the publication that was known then.
  claim if succeeds and not with_sources {
    last known_publication returned found
      and was_known(place, known, found)
      and result
        == "# published {days.text(found.stamp.date)}\n{rule_file.format_period(found.timeline.period_on(day))}"
  }

  // With sources, it's that same period, and the sources are those of that publication and day.
  claim if succeeds and with_sources {
    last known_publication returned found
      and was_known(place, known, found)
      and last sources.find(shown: found, day: day) returned cited
      and result
        == "# published {days.text(found.stamp.date)}\n{sources.format(found.timeline.period_on(day), cited)}"
  }

  store = open_started(place, :reading)
  shown = known_publication(store, known)
  if not with_sources { return printing.period_on(shown, day) }
  printing.period_with_sources(shown, day, sources.find(store, shown, day))
}

pub fn periods(place: Place, known: Day?) -> Text {
  claim if succeeds {
    last known_publication returned found
      and was_known(place, known, found)
      and result == printing.all_periods("published", found)
  }

  shown = known_publication(open_started(place, :reading), known)
  printing.all_periods("published", shown)
}

pub fn recover(place: Place) -> Text {
  printing.recovered(Store.open(place, :writing).discard_unfinished())
}

pub fn verify(place: Place) -> Text {
  store = open_started(place, :reading)
  store.dates.map(date => printing.intact(store.load(date))).join("")
}
