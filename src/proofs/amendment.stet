// The lemmas behind the claims in amendment.stet.
part of amendment

proof fn lines_leave_others(lines: [Line], values: [Value], is_other: fn(Label) -> Bool) {
  require every line in lines { not is_other(line.label) }
  claim after_lines(lines, values).filter(value => is_other(value.label))
    == values.filter(value => is_other(value.label))

  if lines.last() is some(last) {
    earlier = lines[..lines.size - 1]
    lines_leave_others(earlier, values, is_other)
    line_leaves_others(last, after_lines(earlier, values), is_other)
  }
}

proof fn line_leaves_others(line: Line, values: [Value], is_other: fn(Label) -> Bool) {
  require not is_other(line.label)
  claim line.applied_to(values).filter(value => is_other(value.label))
    == values.filter(value => is_other(value.label))
}

proof fn line_decides(line: Line, values: [Value], value: Value) {
  require has_no_repeats(values) and line.fits(values)
  claim line.applied_to(values).has(value)
    == if value.label == line.label { line.leaves(value, values) } else { values.has(value) }
}

proof fn nothing_is_repeated(lines: [Line], values: [Value]) {
  require has_no_repeats(values)
  claim has_no_repeats(after_lines(lines, values))

  if lines.last() is some(last) {
    nothing_is_repeated(lines[..lines.size - 1], values)
    line_repeats_nothing(last, after_lines(lines[..lines.size - 1], values))
  }
}

proof fn line_repeats_nothing(line: Line, values: [Value]) {
  require has_no_repeats(values)
  claim has_no_repeats(line.applied_to(values))
}
