// What each command does. Each returns its output, so that the store is unlocked before a slow
// reader gets any of it.
import io
import ./days { Day }
import ./publication { Publication }
import ./rule_file
import ./store { Store }
import ./timeline { Period, Timeline }

pub type Refusal =
  | invalid_file(name: Text, rule_file.Invalid)
  | already_started
  | nothing_known(Day)
  | not_known_yet(Day)

Refusal is Shown {
  fn text(self) -> Text {
    match self {
      :invalid_file(name, invalid) => "{name}: {invalid}"
      :already_started => "the store already has publications, so it can only be amended"
      :nothing_known(day) => "nothing had been published by {days.text(day)}"
      :not_known_yet(day) => "nobody can say yet what will be known on {days.text(day)}"
    }
  }
}

fn read_rule_file(path: Path) -> Period {
  // A reader takes a pipe too. Bytes that aren't UTF-8 can only pass inside a comment.
  text = io.reader(path).read_all().utf8_lossy()
  rule_file.parse(text) catch invalid { fail Refusal.invalid_file("{path}", invalid) }
}

pub fn init(path: Path, files: [Path], date: Day?) -> Text {
  timeline = Timeline.of(files.map(file => read_rule_file(file)))
  store = Store.open_or_create(path)
  if store.latest() is some(latest) {
    // The same command again, as after a crash that hid whether it had finished.
    if latest.timeline == timeline { return nothing_to_publish(latest) }
    fail Refusal.already_started
  }

  report("published", store.publish(date else store.today, timeline))
}

fn nothing_to_publish(latest: Publication) -> Text {
  "nothing to publish: the publication of {days.text(latest.stamp.date)} already says this\n"
}

fn report(verb: Str, published: Publication) -> Text {
  var text = "{verb} {days.text(published.stamp.date)}\n"
  for period in published.timeline.periods { text.add("  {publication.file_name(period.span)}\n") }
  text
}

pub fn show(path: Path, day: Day, known: Day?) -> Text {
  published = known_publication(path, known)
  "# published {days.text(published.stamp.date)}\n{rule_file.format(published.timeline.period_on(day))}"
}

fn known_publication(path: Path, asked: Day?) -> Publication {
  store = Store.open_to_read(path)
  known = asked else store.today
  if known > store.today { fail Refusal.not_known_yet(known) }
  store.as_known_on(known) else fail Refusal.nothing_known(known)
}
