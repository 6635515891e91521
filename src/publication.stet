// A checked timeline under its date, and the files that hold it.
import codec
import json { Json }
import sha256
import time
import ./days { Day, Span }
import ./order { keep_their_order }
import ./rule_file
import ./timeline { Period, Timeline }
import ./values { Disorder, find_disorder, is_rising }

// A publication's place in its store's history.
pub data Stamp {
  date: Day,
  previous: Day?,
  store_created: Day,
  // Earlier versions kept no ledger. This tells their stores from one that has lost it.
  in_ledger: Bool = true,
}

pub type Publication { pub readonly stamp: Stamp, pub readonly timeline: Timeline }
  claim every period in @timeline.periods { is_rising(period.values) }
  claim keep_their_order(@timeline.periods)

pub data NotRising { span: Span, disorder: Disorder }

NotRising is Shown {
  fn text(self) -> Text {
    "from {@span}, {@disorder.later} isn't above {@disorder.earlier}"
  }
}

pub fn Publication.of(stamp: Stamp, take timeline: Timeline) -> Publication {
  claim succeeds
    == (keep_their_order((old timeline).periods)
      and every period in (old timeline).periods { is_rising(period.values) })
  claim if succeeds { result.stamp == stamp and result.timeline == old timeline }

  order.check(timeline.periods)
  for period in timeline.periods {
    if find_disorder(period.values) is some(disorder) {
      fail NotRising { span: period.span, disorder }
    }
  }

  Publication { stamp, timeline }
}

// A publication's files by name: one for each period, a manifest, and the manifest's checksum.
pub type Files = Map<Text, List<u8>>

pub const manifest_name = "manifest.json"
const seal_name = "manifest.sha256"
const period_suffix = ".rules"

data Manifest {
  published: time.Date,
  previous: time.Date?,
  store_created: time.Date,
  in_ledger: Bool = false,
  // The checksum of each period's file, by its name.
  sha256: Map<Text, Text>,
}

Manifest is Json { is_saved = true }

pub fn file_name(span: Span) -> Text {
  "{days.text(span.first)}_{days.text(span.last)}{period_suffix}"
}

// Whether a reader could take a file of this name for part of a publication.
pub fn is_part(name: Str) -> Bool { is_for_manifest(name) or name.ends_with(period_suffix) }

pub fn is_for_manifest(name: Str) -> Bool { name == manifest_name or name == seal_name }

pub fn checksum(contents: [u8]) -> Text { codec.hex(sha256.sha256(contents)) }

// Identifies a whole publication, since its manifest has the checksums of its period files.
pub fn fingerprint(files: Files) -> Text { checksum(files[manifest_name]) }

// The manifest's checksum, as sha256sum prints it.
fn seal(manifest: [u8]) -> List<u8> { "{checksum(manifest)}  {manifest_name}\n".into_bytes() }

pub fn Publication.files(self) -> Files {
  var files = Map.of(
    @timeline.periods,
    period => (file_name(period.span), rule_file.format_period(period).into_bytes()),
  )
  manifest = Manifest {
    published: time.Date.from_day_number(@stamp.date),
    previous: @stamp.previous.map(day => time.Date.from_day_number(day)),
    store_created: time.Date.from_day_number(@stamp.store_created),
    in_ledger: @stamp.in_ledger,
    sha256: Map.of_pairs(files.map((name, contents) => (name, checksum(contents)))),
  }

  files[manifest_name] = "{json.pretty(json.encode(manifest))}\n".into_bytes()
  files[seal_name] = seal(files[manifest_name])
  files
}

pub data Damaged { date: Day, reason: Text }

Damaged is Shown {
  fn text(self) -> Text {
    "the publication of {days.text(@date)} is damaged: {@reason}"
  }
}

// Reads the files that were found under `date`, and checks them as if they were new.
pub fn Publication.from_files(date: Day, files: Files) -> Publication {
  claim if succeeds {
    result.stamp.date == date and result.stamp == Stamp.from_files(date, files)
  }

  manifest = read_manifest(date, files)
  for name, _ in manifest.sha256 {
    if not files.has(name) { fail Damaged { date, reason: "{name} is missing" } }
  }

  var periods = List<Period>()
  for name, contents in files {
    if is_for_manifest(name) { continue }
    if manifest.sha256.get(name) != checksum(contents) {
      fail Damaged { date, reason: "{name} isn't as it was published" }
    }

    periods.push(rule_file.parse_period(contents.utf8_lossy()) catch e {
      fail Damaged { date, reason: "{name}: {e}" }
    })
  }

  stamp = Stamp.from_files(date, files)
  Publication.of(stamp, Timeline.of(periods)) catch e { fail Damaged { date, reason: "{e}" } }
}

// Reads only the manifest among the files.
pub fn Stamp.from_files(date: Day, files: Files) -> Stamp {
  manifest = read_manifest(date, files)
  Stamp {
    date,
    previous: manifest.previous?.day_number(),
    store_created: manifest.store_created.day_number(),
    in_ledger: manifest.in_ledger,
  }
}

fn read_manifest(date: Day, files: Files) -> Manifest {
  contents = files.get(manifest_name)
    else fail Damaged { date, reason: "{manifest_name} is missing" }
  manifest = json.decode_saved<Manifest>(contents) catch e {
    fail Damaged { date, reason: "{manifest_name}: {e}" }
  }

  // Earlier versions published no seal.
  if files.get(seal_name) is some(saved) and saved != seal(contents) {
    fail Damaged { date, reason: "{manifest_name} isn't as it was published" }
  }

  if manifest.published.day_number() != date {
    fail Damaged { date, reason: "{manifest_name} is dated {manifest.published}" }
  }

  manifest
}
