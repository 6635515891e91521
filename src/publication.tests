import ./samples { day, span, threshold }
import ./values { Amount }

fn sample(late_top: Amount) -> Publication {
  stamp = Stamp {
    date: day("2025-03-01"),
    previous: day("2024-03-01"),
    store_created: day("2024-02-01"),
  }

  Publication.of(stamp, Timeline.of([
    Period {
      span: span("0000-01-01", "2025-04-05"),
      values: [threshold("low", 10), threshold("top", 50)],
    },
    Period {
      span: span("2025-04-06", "9999-12-31"),
      values: [threshold("low", 10), threshold("top", late_top)],
    },
  ]))
}

const early = "0000-01-01_2025-04-05.rules"

fn damage(files: Files, date: Str = "2025-03-01") -> Text {
  _ = Publication.from_files(day(date), files) catch e { return e.reason }
  "none"
}

test "thresholds have to rise in every period" {
  _ = sample(late_top: 10) catch e {
    expect "{e}" == "from 2025-04-06 to 9999-12-31, threshold top 10 isn't above threshold low 10"
    return
  }

  expect false
}

test "a publication is a file for each period and a manifest, and reads back the same" {
  files = sample(60).files()
  expect files.keys() == [early, "2025-04-06_9999-12-31.rules", "manifest.json", "manifest.sha256"]
  expect Publication.from_files(day("2025-03-01"), files) == sample(60)
}

test "a publication from before manifests had a checksum is still read" {
  var files = sample(60).files()
  _ = files.swap_remove(seal_name)
  expect Publication.from_files(day("2025-03-01"), files) == sample(60)
}

test "a missing file is noticed" {
  var files = sample(60).files()
  name = each(early, "manifest.json")
  _ = files.swap_remove(name)
  expect damage(files) == "{name} is missing"
}

test "an edited or added file is noticed" {
  var files = sample(60).files()
  name = each(early, "extra.rules")
  files[name] = copy "until 2025-04-05\nthreshold low 11\nthreshold top 50\n".bytes
  expect damage(files) == "{name} isn't as it was published"
}

test "a publication that was moved to another date is noticed" {
  expect damage(sample(60).files(), "2025-03-02") == "manifest.json is dated 2025-03-01"
}

test "files that match their manifest are still checked" {
  var files = sample(60).files()
  (forged, reason) = each(
    (
      "until 2025-04-04\nthreshold low 10\nthreshold top 50\n",
      "no period covers 2025-04-05 to 2025-04-05",
    ),
    (
      "until 2025-04-05\nthreshold top 10\nthreshold low 50\n",
      "threshold top is listed before threshold low from 0000-01-01 to 2025-04-05, but after it from 2025-04-06 to 9999-12-31",
    ),
  )
  files[manifest_name] = files[manifest_name].replace(checksum(files[early]), checksum(forged))
  files[seal_name] = seal(files[manifest_name])
  files[early] = copy forged.bytes
  expect damage(files) == reason
}

test "whichever bit is damaged, that's noticed" {
  bit: u8 = each(1, 2, 4, 8, 16, 32, 64, 128)
  intact = sample(60).files()
  for name, contents in intact {
    for at, byte in contents {
      var files = copy intact
      files[name][at] = byte ^ bit
      expect damage(files) != "none"
    }
  }
}
