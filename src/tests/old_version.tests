// Publications as the version before the ledger wrote them, byte for byte. They have the rules of
// README.md's example.
import codec
import sha256

pub fn period_file(from: Str, until: Str, basic: Str) -> Text {
  (allowance, band) = if from < "2024-04-06" { (12000, 50000) } else { (12500, 52000) }
  """
    from {from}
    until {until}
    rate basic {basic}
    rate higher 40%
    threshold allowance {allowance}
    threshold higher_band {band}

    """
}

fn checksum(text: Str) -> Text { codec.hex(sha256.sha256(text)) }

// Returns the files by their paths in a store. A period is its two dates and its basic rate.
fn publication_files(date: Str, previous: Str, periods: [(Text, Text, Text)]) -> Map<Text, Text> {
  var files = Map<Text, Text>(), checksums = List<Text>()
  for (from, until, basic) in periods {
    name = "{from}_{until}.rules"
    text = period_file(from, until, basic)
    checksums.push("    \"{name}\": \"{checksum(text)}\"")
    files["{date}/{name}"] = text
  }

  manifest = """
    \{
      "published": "{date}",
      "previous": {previous},
      "store_created": "2024-09-01",
      "sha256": \{
    {checksums.join(",\n")}
      }
    }

    """
  files["{date}/manifest.json"] = manifest
  files["{date}/manifest.sha256"] = "{checksum(manifest)}  manifest.json\n"
  files
}

pub fn first_publication() -> Map<Text, Text> {
  publication_files("2024-03-01", "null", [
    ("0000-01-01", "2024-04-05", "20%"),
    ("2024-04-06", "9999-12-31", "20%"),
  ])
}

pub fn relief_publication(rate: Str) -> Map<Text, Text> {
  publication_files("2024-09-01", `"2024-03-01"`, [
    ("0000-01-01", "2023-12-31", "20%"),
    ("2024-01-01", "2024-04-05", rate),
    ("2024-04-06", "2024-06-30", rate),
    ("2024-07-01", "9999-12-31", "20%"),
  ])
}

// These checksums are from stores that the old version wrote.
expect first_publication()["2024-03-01/manifest.sha256"].starts_with("5d2dcc8d7a454954")
expect relief_publication("17.5%")["2024-09-01/manifest.sha256"].starts_with("d5943c1ec6191372")
expect relief_publication("15%")["2024-09-01/manifest.sha256"].starts_with("53433c21d1617392")
