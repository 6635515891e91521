// The hidden names in a store's folder. Each publication is beside them, under its date.

// A publication is written under this name, and renaming it to its date is what commits it.
pub const unfinished = ".unfinished-publication"

pub const unfinished_manifest = ".unfinished-publication/manifest.json"

// A publication's new ledger has each of these names in turn. It's written and checked as the
// draft, so that the others are always whole. It becomes the next ledger just before the commit,
// and the saved one just after. ledger_choice.stet says which of those two counts.
pub const draft_ledger = ".unfinished-publication/ledger"
pub const next_ledger = ".next-ledger"
pub const saved_ledger = ".ledger"
