// The rates and thresholds that apply in one period.

pub type Amount = Decimal(4)

// A rate's amount is a percentage, and a threshold's is a sum of money.
pub type Kind = rate | threshold

pub data Label { kind: Kind, name: Text }

Label is Shown {
  fn text(self) -> Text { "{@kind.name} {@name}" }
}

pub data Value { label: Label, amount: Amount }

// This is a value's line in a rule file.
Value is Shown {
  fn text(self) -> Text { "{@label} {format_amount(@label.kind, @amount)}" }
}

pub fn format_amount(kind: Kind, amount: Amount) -> Text {
  number = amount.text().without_trailing_zeros()
  match kind {
    :rate => number + "%"
    :threshold => number
  }
}

// Two thresholds that are in the wrong order: `later` isn't above `earlier`.
pub data Disorder { earlier: Value, later: Value }

pub spec fn is_rising(values: [Value]) -> Bool {
  every later in 0..values.size {
    every earlier in 0..later {
      if values[earlier].label.kind == :threshold and values[later].label.kind == :threshold {
        values[earlier].amount < values[later].amount
      }
    }
  }
}

pub fn find_disorder(values: [Value]) -> Disorder? {
  claim (result is none) == is_rising(values)

  var highest: Size? = none
  for at, value in values {
    if value.label.kind != :threshold { continue }
    if highest is some(top) and value.amount <= values[top].amount {
      return Disorder { earlier: values[top], later: value }
    }

    highest = at
  }

  none
}

pub spec fn has_no_repeats(values: [Value]) -> Bool { values.all_distinct(value => value.label) }

// A value's amount, or none if it isn't in force.
pub spec fn amount_in(values: [Value], label: Label) -> Amount? {
  at = values.find_where(value => value.label == label) else return none
  values[at].amount
}

// Returns where the value is listed. A wrong guess only costs a search.
pub fn find_label(values: [Value], label: Label, guess: Size? = none) -> Size? {
  proved require has_no_repeats(values)
  claim result == values.find_where(value => value.label == label)

  if guess is some(at) and at < values.size and values[at].label == label { return at }
  try values.find_where(value => value.label == label)
}

pub fn are_same_in_any_order(one: [Value], other: [Value]) -> Bool {
  one == other or Set.of(one) == Set.of(other)
}

pub spec fn same_labels(one: [Value], other: [Value]) -> Bool {
  one.map(value => value.label) == other.map(value => value.label)
}

pub fn have_same_labels(one: [Value], other: [Value]) -> Bool {
  claim result == same_labels(one, other)

  one.size == other.size and every at in 0..one.size { one[at].label == other[at].label }
}
