// An alarm as a replay sees it.
import ./readings { Reading }

pub type Note = Text where it.char_count() <= 500, "Keep this to 500 characters."

// Whether anything really needed doing. Only an imported alarm can be unlabelled.
pub table Label | title: Str {
  needless      | "False alarm"
  real          | "Real problem"
  unlabelled    | "Unlabelled"
}

// The labels that a person can give.
pub type Answer = Label where it != :unlabelled

pub const answers: List<Answer> = [:needless, :real]

// What the engineer on call records. `peak` is the highest reading reached.
pub data Report { fired_at: Moment, peak: Reading, label: Label, woke_someone: Bool, note: Note }

// `logged_by` is a person's name. Until the alarm has a label, it's its importer's.
pub data Case {
  key id: Text,
  report: Report,
  logged_by: Text,
  was_relabelled: Bool,
  is_imported: Bool = false,
}

// An alarm that a proposal would have missed, had it not been deleted, relabelled or given a higher
// reading. `case` is how it first read when it would have been, and `present` is none once it's
// deleted.
pub data PlayedDown { case: Case, changed_at: Moment, present: Present? }

pub data Present { label: Label, peak: Reading }
