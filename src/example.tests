// The files of README.md's example.

pub fn period(from: Str, until: Str, basic: Str) -> Text {
  (allowance, band) = if from < "2024-04-06" { (12000, 50000) } else { (12500, 52000) }
  """
    from {from}
    until {until}
    rate basic {basic}
    rate higher 40%
    threshold allowance {allowance}
    threshold higher_band {band}

    """
}
