import ./samples { rate, span, threshold }

test "a file is read with its comments, blank lines, CR LF and byte-order mark" {
  text = "\u{feff}# Budget\r\n\r\nuntil 2026-04-05\r\n rate\tbasic  12.5% # was 20%\r\nthreshold basic 100"
  expect parse_period(text) == Period {
    span: span("0000-01-01", "2026-04-05"),
    values: [rate("basic", 12.5), threshold("basic", 100)],
  }
}

test "a period is written with both of its dates" {
  expect format_period(
    parse_period("from 2025-04-06\nrate basic 20.50%\nrate nil 0%\nthreshold top 1000.00")
  ) == "from 2025-04-06\nuntil 9999-12-31\nrate basic 20.5%\nrate nil 0%\nthreshold top 1000\n"
}

test "each mistake is reported with its line" {
  (line, mistake) = each(
    ("rates b 1%", Mistake.unknown_line),
    ("rate b 1 %", Mistake.unknown_line),
    ("until", Mistake.unknown_line),
    ("until 2025-02-29", Mistake.bad_date),
    ("rate b/c 1%", Mistake.bad_name),
    ("rate b 0.2", Mistake.bad_rate),
    ("rate b 0.00001%", Mistake.bad_rate),
    ("threshold b 1%", Mistake.bad_threshold),
    ("threshold b 12,570", Mistake.bad_threshold),
    ("threshold b 922337203685477.5808", Mistake.bad_threshold),
    ("rate a 1%", Mistake.repeated),
    ("from 2025-01-01", Mistake.repeated),
  )
  text = "from 2025-01-01\nrate a 1%\n{line}\n"
  expect parse_period(text) fails Invalid { mistake, line: 3 }
  expect parse_amendment(text) fails Invalid { mistake, line: 3 }
}

test "each mistake in an amendment's own lines is reported, and a period has no such lines" {
  (line, mistake) = each(
    ("introduce", Mistake.bad_introduce),
    ("introduce rate b", Mistake.bad_introduce),
    ("introduce rates b 1%", Mistake.bad_introduce),
    ("introduce rate b 1% after a", Mistake.bad_introduce),
    ("introduce rate b 1% above rate a", Mistake.bad_introduce),
    ("introduce rate b 1% after rates a", Mistake.bad_introduce),
    ("introduce rate b 1% after rate a before rate c", Mistake.bad_introduce),
    ("introduce rate b 1% after rate a/c", Mistake.bad_name),
    ("introduce rate b 1", Mistake.bad_rate),
    ("introduce rate a 1%", Mistake.repeated),
    ("abolish", Mistake.bad_abolish),
    ("abolish b", Mistake.bad_abolish),
    ("abolish rates b", Mistake.bad_abolish),
    ("abolish rate b 1%", Mistake.bad_abolish),
    ("abolish rate b/c", Mistake.bad_name),
    ("abolish rate a", Mistake.repeated),
  )
  expect parse_amendment("rate a 1%\n{line}") fails Invalid { mistake, line: 2 }
  expect parse_period("rate a 1%\n{line}") fails Invalid { mistake: :only_in_amendment, line: 2 }
}

test "a file needs a value, and dates that are in order" {
  expect parse_period(each("", "from 2025-01-01")) fails Invalid { mistake: :no_values, line: none }
  expect parse_period("from 2025-01-02\nuntil 2025-01-01\nrate a 1%") fails Invalid {
    mistake: :ends_too_soon,
    line: none,
  }
}

test "a period with no values says so, and an amendment can't" {
  expect format_period(parse_period("until 1999-04-05\nnone # yet"))
    == "from 0000-01-01\nuntil 1999-04-05\nnone\n"
  expect parse_period("rate none 1%").values == [rate("none", 1)]
  expect parse_period(each("none\nrate a 1%", "rate a 1%\nnone")) fails Invalid {
    mistake: :none_and_values,
    line: none,
  }

  expect parse_period("none\nnone") fails Invalid { mistake: :repeated, line: 2 }
  expect parse_amendment(each("none", "none\nrate a 1%")) fails Invalid {
    mistake: :only_in_period,
    line: 1,
  }
}

test "what's written reads back the same" (span_of_days: Span, drawn: List<(Kind, Amount)>) {
  var values = List<Value>()
  for at, (kind, amount) in drawn {
    values.push(Value { label: Label { kind, name: "N_{at}-b" }, amount })
  }

  period = Period { span: span_of_days, values }
  expect parse_period(format_period(period)) == period
}

// All that Unicode counts as ending a line, and what CR LF becomes if it's converted twice.
table Ending | text: Str  | must_work: Bool {
  lf         | "\n"       | true
  cr_lf      | "\r\n"     | true
  cr_cr_lf   | "\r\r\n"   | true
  cr         | "\r"       | false
  vertical   | "\u{b}"    | false
  form_feed  | "\u{c}"    | false
  next_line  | "\u{85}"   | false
  line       | "\u{2028}" | false
  paragraph  | "\u{2029}" | false
}

test "however its lines end, a file is read as an editor shows it, or is refused" (
  endings: [(Bool, Ending); 4],
) {
  var text = ""
  for at, line in ["", "from 2024-01-01", "rate a 1%", "until 2024-06-30"] {
    (has_comment, ending) = endings[at]
    text.add("{line}{if has_comment { " # £5 – see §2…" } else { "" }}{ending.text}")
  }

  period = parse_period(text) catch Invalid { .. } {
    expect endings.any(((_, ending)) => not ending.must_work)
    return
  }

  expect period == Period { span: span("2024-01-01", "2024-06-30"), values: [rate("a", 1)] }
}

test "a damaged file is refused, or is read as a period that can be written" (
  position: u8,
  byte: u8?,
) {
  var bytes = copy "from 2025-04-06\nuntil 2026-04-05 # end\nrate a 2.5%\nthreshold b -10\n".bytes
  at = Int(position) % bytes.size
  if byte is some(new_byte) { bytes[at] = new_byte } else { bytes.truncate(at) }
  period = parse_period(bytes.utf8_lossy()) catch Invalid { .. } { return }
  expect parse_period(format_period(period)) == period
}
