// What an amendment is, and what it does to one period.
import ./days { Span }
import ./values { Amount, Label, Value, has_no_repeats }

pub data Amendment { span: Span, amounts: Map<Label, Amount> }

pub fn Amendment.of(span: Span, values: [Value]) -> Amendment {
  claim result.span == span
  claim every label: Label {
    result.amounts.has(label) == values.any(value => value.label == label)
  }

  claim if has_no_repeats(values) {
    every value in values { result.amounts.get(value.label) == value.amount }
  }

  Amendment { span, amounts: Map.of(values, value => (value.label, value.amount)) }
}

// Whether `now` is what this amendment has to make of the values `was`, which applied on `day`.
pub spec fn Amendment.turns(self, was: [Value], now: [Value], day: Int) -> Bool {
  now.size == was.size and every at in 0..was.size {
    now[at].label == was[at].label
      and if @span.first <= day <= @span.last and @amounts.get(was[at].label) is some(amount) {
        now[at].amount == amount
      } else {
        now[at].amount == was[at].amount
      }
  }
}

pub fn Amendment.applied_to(self, values: [Value]) -> List<Value> {
  claim every day in @span.first..=@span.last { @turns(values, result, day) }

  values.map(value => Value { ..value, amount: @amounts.get(value.label) else value.amount })
}

pub spec fn Amendment.only_names(self, values: [Value]) -> Bool {
  every label, _ in @amounts {
    any value in values { value.label == label }
  }
}

// Returns a label that this amendment names and that none of the values has.
pub fn Amendment.unknown_label(self, values: [Value]) -> Label? {
  claim (result is none) == @only_names(values)

  known = Set.of(values.map(value => value.label))
  @amounts.keys().first_where(label => not known.has(label))
}
