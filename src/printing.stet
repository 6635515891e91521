// The text that each command prints when it succeeds.
import ./days { Day }
import ./publication { Publication }
import ./rule_file
import ./sources { Source }

pub fn published(made: Publication) -> Text {
  var text = "published {days.text(made.stamp.date)}\n"
  for period in made.timeline.periods { text.add("  {publication.file_name(period.span)}\n") }
  text
}

pub fn nothing_to_publish(latest: Publication) -> Text {
  "nothing to publish: the publication of {days.text(latest.stamp.date)} already says this\n"
}

pub fn period_on(shown: Publication, day: Day) -> Text {
  with_heading("published", shown, rule_file.format_period(shown.timeline.period_on(day)))
}

pub fn period_with_sources(shown: Publication, day: Day, cited: [Source]) -> Text {
  with_heading("published", shown, sources.format(shown.timeline.period_on(day), cited))
}

pub fn all_periods(verb: Str, shown: Publication) -> Text {
  files = shown.timeline.periods.map(period => rule_file.format_period(period))
  with_heading(verb, shown, files.join("\n"))
}

fn with_heading(verb: Str, shown: Publication, lines: Str) -> Text {
  "# {verb} {days.text(shown.stamp.date)}\n{lines}"
}

pub fn intact(checked: Publication) -> Text {
  period_count = checked.timeline.periods.size.with_noun("period", "periods")
  "{days.text(checked.stamp.date)} is intact: {period_count}\n"
}

pub fn recovered(had_unfinished: Bool) -> Text {
  if had_unfinished { "discarded an unfinished publication\n" } else { "nothing to discard\n" }
}
