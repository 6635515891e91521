// Drawn histories of commands, which are run on both the program and the model in model.tests.
import server/scenarios { CommandResult, move_clock, run_command, write_file }
import ../main { with_tool }
import ./helpers { leftover, outcome_of, output }
import ./model { Change, Model, Reform, Row, june, slot_dates }

// A drawn history starts on 2026-06-06. A step waits for some days, and then runs one command.
const start_day = 6

type Wait = Int where 0 <= it <= 2
type DaysBack = Int where -1 <= it <= 4

type Action =
  | amend(Change, Change?)
  | reform(Reform, Reform?)
  | dry_run(Change)
  | init([Row; 4])
  | recover

data Step { wait: Wait, action: Action, days_back: DaysBack? }

fn amend_both(edit model: Model, first: Reform, second: Reform?, date: Int, options: Str) {
  var changes: List<Reform> = [first]
  if second is some(change) { changes.push(change) }
  for at, change in changes { write_file("a{at}", change.file()) }
  files = if second is none { "a0" } else { "a0 a1" }
  expect outcome_of("amend store {files} {options}") == model.amend(changes, date)
}

// Takes the step in both the program and the model.
fn take_step(edit model: Model, step: Step) {
  move_clock(24h * step.wait)
  model.today += step.wait
  date = model.today - (step.days_back else 0)
  option = if step.days_back is none { "" } else { "--date {june(date)}" }
  match step.action {
    :init(rows) => {
      for at, row in rows { write_file("p{at}", row.file(at, at)) }
      expect outcome_of("init store p2 p0 p3 p1 {option}") == model.init(rows, date)
    }
    :amend(first, second) => amend_both(edit model, first.reform(), second?.reform(), date, option)
    :reform(first, second) => amend_both(edit model, first, second, date, option)
    :dry_run(change) => {
      var discarded = copy model
      amend_both(edit discarded, change.reform(), none, date, "--dry-run {option}")
    }
    :recover => {
      write_file(leftover, "rate bas")
      expect output("recover store") == "discarded an unfinished publication\n"
    }
  }
}

fn without_comments(answer: Str) -> Text {
  answer.lines().map(line => "{line.cut_text(" # ").0}\n").join("")
}

// Asks about every pair of dates after each step.
fn check_history(steps: [Step]) {
  with_tool(() => {
    move_clock(24h * (start_day - 1))
    var model = Model.new(start_day), settled = Map<Text, (CommandResult, CommandResult)>()
    for step in steps {
      take_step(edit model, step)
      for known in 1..=model.today + 1 {
        for slot in 0..=3 {
          question = "show store {slot_dates[slot]} --known {june(known)}"
          answer = run_command(question)
          if model.show(slot, known) is some(text) {
            expect answer == CommandResult { stdout: text }
          } else {
            expect answer.exit_code == 1 and answer.stdout == ""
          }

          cited = run_command("{question} --sources")
          expect cited.stdout == (model.show_sources(slot, known) else "")
          expect CommandResult { ..cited, stdout: without_comments(cited.stdout) } == answer

          // Whatever the model says, an answer about a day that has ended is given for good.
          if settled.get(question) is some(earlier) { expect (answer, cited) == earlier }
          is_answer = answer.exit_code == 0 or answer.stderr.contains("nothing had been published")
          is_after_first_day = model.first_day is some(first) and model.today > first
          if known < model.today and (is_answer or is_after_first_day) {
            settled[question] = (answer, cited)
          }
        }
      }
    }
  })
}

test "on both dates, any history of commands agrees with a model" (
  first: [Row; 4],
  days_back: DaysBack?,
  later: [Step; 8],
) with scenarios {
  set_time_limit(120s)
  var steps: List<Step> = [Step { wait: 0, action: :init(first), days_back }]
  steps.extend(later)
  check_history(steps)
}

// Most of the steps above are refused, so here each day has an amendment that's nearly always
// valid.
test "on both dates, a long history of publications agrees with a model" (changes: [Change; 8])
    with scenarios {
  set_time_limit(120s)
  row = Row { rate: 0, low: 0, top: 3 }
  var steps: List<Step> = [Step { wait: 0, action: :init([row; 4]), days_back: 2 }]
  for at, change in changes {
    action = Action.amend(Change { ..change, rate: (at + 1) % 3 }, none)
    steps.push(Step { wait: 1, action, days_back: none })
  }

  check_history(steps)
}

// Nor do they often load several publications on the first day, so here each of its past days may
// get one.
test "on both dates, a history that's loaded on the first day agrees with a model" (
  changes: [Change?; 4],
) with scenarios {
  set_time_limit(120s)
  row = Row { rate: 0, low: 0, top: 3 }
  var steps: List<Step> = [Step { wait: 0, action: :init([row; 4]), days_back: 4 }]
  for at, change in changes {
    if change is some(drawn) {
      steps.push(Step { wait: 0, action: :amend(drawn, none), days_back: 3 - at })
    }
  }

  steps.push(Step { wait: 1, action: :recover, days_back: none })
  check_history(steps)
}

// Most drawn reforms are refused, so this history has the first eight that the model publishes.
test "on both dates, a history of values that come and go agrees with a model" (
  reforms: [Reform; 80],
) with scenarios {
  set_time_limit(120s)
  rows = [Row { rate: 0, low: 0, top: 4 }; 4]
  var steps: List<Step> = [Step { wait: 0, action: :init(rows), days_back: none }]
  var trial = Model.new(0)
  _ = trial.init(rows, 0)
  for reform in reforms {
    trial.today += 1
    if steps.size <= 8 and trial.amend([reform], trial.today) == :published {
      steps.push(Step { wait: 1, action: :reform(reform, none), days_back: none })
    }
  }

  check_history(steps)
}

test "each reform is taken or refused as a model says, and one that's taken can be given again" (
  reforms: [(Reform, Reform?); 60],
) with scenarios {
  set_time_limit(120s)
  with_tool(() => {
    var model = Model.new(1)
    first_rules = Action.init([Row { rate: 0, low: 0, top: 4 }; 4])
    take_step(edit model, Step { wait: 0, action: first_rules, days_back: none })
    for (first, second) in reforms {
      known_then = output("periods store")
      take_step(edit model, Step { wait: 1, action: :reform(first, second), days_back: none })
      known_now = output("periods store")
      if second is none and known_now != known_then {
        ends_a_name = first.lines.any(((name, _)) => not known_now.contains(name.words))
        expect outcome_of("amend store a0") == if ends_a_name { :refused } else { :unchanged }
      } else if known_now != known_then {
        take_step(edit model, Step { wait: 1, action: :reform(first, second), days_back: none })
        expect output("periods store") == known_now
      }
    }
  })
}
