// Whether amendments call for a new publication, and what its rules are.
import ./amendment { Amendment }
import ./publication { Publication }
import ./store { Store }
import ./timeline { MisfitInAmendment, Timeline }

pub spec fn change_nothing(changes: [Amendment], latest: Publication) -> Bool {
  latest.timeline.becomes(changes, latest.timeline)
}

// A store doesn't record its amendments. So they count as a repeat if they'd only move values, and
// would also have made the latest publication out of the one before it.
pub spec fn are_a_repeat(changes: [Amendment], latest: Publication) -> Bool {
  only_move_values(changes, latest) and would_have_made(changes, latest)
}

spec fn only_move_values(changes: [Amendment], latest: Publication) -> Bool {
  any Timeline.amended_by(_, _) returned amended {
    latest.timeline.becomes(changes, amended) and amended.only_reorders(latest.timeline)
  }
}

spec fn would_have_made(changes: [Amendment], latest: Publication) -> Bool {
  last Store.load_previous(stamp: latest.stamp) returned some(previous)
    and previous.timeline.becomes(changes, latest.timeline)
}

// Returns the latest rules with these amendments, or none if there's nothing to publish.
pub fn new_rules(store: Store, latest: Publication, changes: [Amendment]) -> Timeline? {
  claim if succeeds and result is some(rules) { latest.timeline.becomes(changes, rules) }
  claim if succeeds and result is none {
    change_nothing(changes, latest) or are_a_repeat(changes, latest)
  }

  amended = latest.timeline.amended_by(changes)
  if amended == latest.timeline { return none }

  // A value's last line decides whether it's in force, and its amount, so a repeat can only change
  // the order. Other commands don't need the publication before the latest.
  if amended.only_reorders(latest.timeline) and remakes_latest(store, latest, changes) {
    return none
  }

  amended
}

fn remakes_latest(store: Store, latest: Publication, changes: [Amendment]) -> Bool {
  previous = store.load_previous(latest.stamp) else return false
  first_try = previous.timeline.amended_by(changes) catch MisfitInAmendment { .. } { return false }
  first_try == latest.timeline
}
