// What each command does. Each returns its output, so that the store is unlocked before a slow
// reader gets any of it.
import io
import ./days { Day }
import ./publication { Publication }
import ./rule_file
import ./store { Access, Store }
import ./timeline { Inapplicable, Period, Timeline }
import ./values { Label, has_no_repeats }

pub type Refusal =
  | invalid_file(file: Text, rule_file.Invalid)
  | unknown_label(file: Text, Label)
  | already_started
  | no_publications(store: Text)
  | nothing_known(Day)
  | not_known_yet(Day)

Refusal is Shown {
  fn text(self) -> Text {
    match self {
      :invalid_file(file, invalid) => "{file}: {invalid}"
      :unknown_label(file, label) => "{file}: the rules have no {label}"
      :already_started => "the store already has publications, so it can only be amended"
      :no_publications(store) => "there are no publications in {store}"
      :nothing_known(day) => "nothing had been published by {days.text(day)}"
      :not_known_yet(day) => "nobody can say yet what will be known on {days.text(day)}"
    }
  }
}

fn read_rule_file(path: Path) -> Period {
  claim if succeeds { has_no_repeats(result.values) }

  // A reader takes a pipe too. Bytes that aren't UTF-8 can only pass inside a comment.
  text = io.reader(path).read_all().utf8_lossy()
  rule_file.parse(text) catch invalid { fail Refusal.invalid_file("{path}", invalid) }
}

// An init that's cut short may leave an empty folder or none, so both get the same answer.
fn open_started(path: Path, access: Access) -> Store {
  store = Store.open(path, access) catch io.Error { reason: :missing, .. } {
    fail Refusal.no_publications("{path}")
  }

  if store.dates.is_empty() { fail Refusal.no_publications("{path}") }
  store
}

pub fn init(path: Path, files: [Path], date: Day?) -> Text {
  timeline = Timeline.of(files.map(file => read_rule_file(file)))
  store = Store.open_or_create(path)
  if store.latest() is some(latest) {
    // The same command again, as after a crash that hid whether it had finished.
    if latest.timeline == timeline { return nothing_to_publish(latest) }
    fail Refusal.already_started
  }

  report(store.publish(date else store.today, timeline))
}

// The amendments are applied in order, and only their result has to have rising thresholds.
pub fn amend(path: Path, files: [Path], date: Day?, is_dry_run: Bool) -> Text {
  // The files are read before the store is locked, since one may be a pipe that keeps us waiting.
  changes = files.map(file => read_rule_file(file))
  store = open_started(path, if is_dry_run { :reading } else { :writing })
  latest = store.latest() else panic("a started store has a publication")

  timeline = latest.timeline.amended_by(changes) catch Inapplicable { position, label } {
    fail Refusal.unknown_label("{files[position]}", label)
  }

  if timeline == latest.timeline { return nothing_to_publish(latest) }
  if is_dry_run {
    return all_periods("would publish", store.prepare(date else store.today, timeline))
  }

  report(store.publish(date else store.today, timeline))
}

fn nothing_to_publish(latest: Publication) -> Text {
  "nothing to publish: the publication of {days.text(latest.stamp.date)} already says this\n"
}

fn report(published: Publication) -> Text {
  var text = "published {days.text(published.stamp.date)}\n"
  for period in published.timeline.periods { text.add("  {publication.file_name(period.span)}\n") }
  text
}

pub fn show(path: Path, day: Day, known: Day?) -> Text {
  published = known_publication(path, known)
  "# published {days.text(published.stamp.date)}\n{rule_file.format(published.timeline.period_on(day))}"
}

pub fn periods(path: Path, known: Day?) -> Text {
  all_periods("published", known_publication(path, known))
}

fn all_periods(verb: Str, shown: Publication) -> Text {
  files = shown.timeline.periods.map(period => rule_file.format(period))
  "# {verb} {days.text(shown.stamp.date)}\n{files.join("\n")}"
}

fn known_publication(path: Path, asked: Day?) -> Publication {
  store = open_started(path, :reading)
  known = asked else store.today
  if known > store.today { fail Refusal.not_known_yet(known) }
  store.as_known_on(known) else fail Refusal.nothing_known(known)
}

pub fn recover(path: Path) -> Text {
  if Store.open(path, :writing).discard_unfinished() {
    "discarded an unfinished publication\n"
  } else {
    "nothing to discard\n"
  }
}

pub fn verify(path: Path) -> Text {
  store = open_started(path, :reading)
  var text = ""
  for date in store.dates {
    period_count = store.verified(date).timeline.periods.size
    text.add("{days.text(date)} is intact: {period_count.with_noun("period", "periods")}\n")
  }

  text
}
