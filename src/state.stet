// What the server saves. Rows are held in memory, and each change is synced to a log on disk before
// the reply is sent. This file has the saved types, and each part in state/ does one job with them.
import unicode
import server/members
import server/saved_state
import server/store
import ../share/cases { Case, Note, PlayedDown, Present, Report }
import ../share/readings { Reading }
import ../share/replay { Replay, replay }
import ./roles { Role }
import ./rules

part state/matching, state/nearby, state/played_down, state/replays, state/room, state/rule_list

// A form shows the message that follows each `where`.
pub type UserName = Text
  where not it.is_blank() and it.char_count() <= 100, "Enter a name of up to 100 characters."

pub type AlertName = Text
  where not it.is_blank() and it.char_count() <= 80, "Enter a name of up to 80 characters."

pub type Unit = Text where it.char_count() <= 12, "Keep the unit to 12 characters."

// ## Alerts

pub data AlertDetails { name: AlertName, unit: Unit, description: Note }

// What a proposal shows of its alert.
pub data Heading { name: AlertName, unit: Unit }

// `first_threshold` is the one that it was added with. `unedited` is its heading from before its
// details were first edited, and is none until then.
pub data Alert {
  details: AlertDetails,
  owner_id: Text,
  first_threshold: Reading,
  threshold: Reading,
  is_retired: Bool = false,
  unedited: Heading? = none,
} where first_threshold <= threshold

pub fn Alert.heading(self) -> Heading {
  claim result.name == @details.name and result.unit == @details.unit

  Heading { name: @details.name, unit: @details.unit }
}

pub fn Alert.first_heading(self) -> Heading { @unedited else @heading() }

pub data AlertIndexes { name: store.Index<Text> }

pub AlertIndexes is store.Indexes<Text, Alert> {
  fn add_keys(edit self, _id: Text, alert: Alert) {
    if not alert.is_retired { @name.add_unique(unicode.name_key(alert.details.name)) }
  }
}

// ## Alarms

// `import_id` is none if it was logged by hand. Until it has a label, `logger_id` is its
// importer's. state/matching.stet explains `moved_from`.
pub data Alarm {
  alert_id: Text,
  logger_id: Text,
  report: Report,
  was_relabelled: Bool = false,
  import_id: Text? = none,
  moved_from: Moment? = none,
}

// An alert's id and a time. No two alarms have the same one.
pub type Firing = (Text, Moment)

pub fn Alarm.firing(self) -> Firing { (@alert_id, @report.fired_at) }

pub data AlarmIndexes {
  alert: store.Index<Text>,
  fired: store.Index<Moment>,
  firing: store.Index<Firing>,
  by_hand: store.Index<Firing>,
  real_by_hand: store.Index<Firing>,
  imported: store.Index<(Text, Text)>,  // by the import's id and the logger's
  imported_firing: store.Index<Firing>,
}

pub AlarmIndexes is store.Indexes<Text, Alarm> {
  fn add_keys(edit self, _id: Text, alarm: Alarm) {
    @alert.add(alarm.alert_id)
    @fired.add(alarm.report.fired_at)
    @firing.add_unique(alarm.firing())
    match alarm.import_id {
      none => {
        @by_hand.add(alarm.firing())
        if alarm.report.label is :real { @real_by_hand.add(alarm.firing()) }
      }
      some(import_id) => @imported.add((import_id, alarm.logger_id))
    }

    if alarm.imported_time() is some(at) { @imported_firing.add_unique((alarm.alert_id, at)) }
  }
}

// What's kept of an alarm once it has been changed as a real problem. No replay reads it.
//
// `lows` has, oldest first, each earlier version that was a real problem with a lower reading than
// all those before it. No other version can be the first that a threshold would have missed.
pub data Trace { lows: Frozen<List<Alarm>>, changed_at: Moment, is_deleted: Bool }

// Both are by the alert's id.
pub data TraceIndexes { alert: store.Index<Text>, deleted: store.Index<Text> }

pub TraceIndexes is store.Indexes<(Text, Text), Trace> {
  fn add_keys(edit self, key: (Text, Text), trace: Trace) {
    @alert.add(key.0)
    if trace.is_deleted { @deleted.add(key.0) }
  }
}

// ## Imports

// `added` is how many alarms it added, and `labels_set` how many others it labelled or relabelled.
pub data Import {
  importer_id: Text,
  file_name: Text,
  at: Moment,
  added: Int,
  is_taken_back: Bool = false,
  labels_set: Int = 0,
}

pub data ImportIndexes { importer: store.Index<Text> }

pub ImportIndexes is store.Indexes<Text, Import> {
  fn add_keys(edit self, _id: Text, saved: Import) { @importer.add(saved.importer_id) }
}

// ## Proposals

// A proposal holds a copy of every alarm of its alert, and is never removed. Those copies are
// Frozen, so that reading a proposal, or a list of them all, doesn't copy them again.

// `missed` is the list of missed problems that the owner proposed it with.
pub data Terms {
  alert_id: Text,
  from: Reading,
  to: Reading,
  proposer_id: Text,
  proposed_at: Moment,
  reason: Note,
  missed: Frozen<List<Case>>,
} where from < to

pub type Verdict = adopted | rejected | withdrawn

// How a proposal ended. It has its own copy of the replay, the played-down problems and the alert's
// heading, since those can all change later. `heading` is none only if it was closed before
// headings were saved.
pub data Closing {
  verdict: Verdict,
  by_id: Text,
  at: Moment,
  note: Note,
  replay: Frozen<Replay>,
  heading: Heading? = none,
  played_down: Frozen<List<PlayedDown>> = Frozen.of([]),
}

// Other modules can't write `closing`, so main.stet can list all the code that closes a proposal.
pub type Proposal { pub readonly terms: Terms, pub readonly closing: Closing? = none }

pub Proposal is store.Row

pub fn Proposal.new(take terms: Terms) -> Proposal { Proposal { terms } }

pub fn Proposal.closed(self, take closing: Closing) -> Proposal { Proposal { ..self, closing } }

// An open proposal follows its alert, whose unit can't change meanwhile. A closed one doesn't.
pub fn Proposal.heading(self, alert: Alert) -> Heading {
  claim if @closing is none { result == alert.heading() }
  claim if @closing?.heading is some(kept) { result == kept }

  closing = @closing else return alert.heading()
  closing.heading else alert.first_heading()
}

// Both are by the alert's id.
pub data ProposalIndexes { alert: store.Index<Text>, open: store.Index<Text> }

pub ProposalIndexes is store.Indexes<Text, Proposal> {
  fn add_keys(edit self, _id: Text, proposal: Proposal) {
    @alert.add(proposal.terms.alert_id)
    if proposal.closing is none { @open.add_unique(proposal.terms.alert_id) }
  }
}

// ## The tables

// The whole team reads the whole notebook, so no table is private, though each person is only shown
// their own imports. Most are keyed by id, and a trace by its alert's id and its alarm's.
pub type State {
  // Show these to others, and not email addresses.
  pub names: store.Table<Text, UserName> = store.Table(),
  pub alerts: store.Table<Text, Alert, store.InMemory, AlertIndexes> = store.Table(),
  pub alarms: store.Table<Text, Alarm, store.InMemory, AlarmIndexes> = store.Table(),
  pub traces: store.Table<(Text, Text), Trace, store.InMemory, TraceIndexes> = store.Table(),
  pub imports: store.Table<Text, Import, store.InMemory, ImportIndexes> = store.Table(),
  // Each is an alarm's id, as state/matching.stet explains.
  pub matched_times: store.Table<Firing, Text> = store.Table(),
  pub proposals: store.Table<Text, Proposal, store.InMemory, ProposalIndexes> = store.Table(),
}

pub State is store.Tables

pub fn State.name_of(self, user_id: Str) -> Text { @names.get(user_id) else "" }

// The alert that a saved alarm or proposal belongs to.
pub fn State.alert_of(self, alert_id: Str) -> Alert {
  @alerts.get(alert_id) else panic("an alert is never removed")
}

pub fn State.case_of(self, id: Str, alarm: Alarm) -> Case {
  Case {
    id,
    report: alarm.report,
    logged_by: @name_of(alarm.logger_id),
    was_relabelled: alarm.was_relabelled,
    is_imported: alarm.import_id is not none,
  }
}

// The id of an alert's open proposal.
pub fn State.open_proposal(self, alert_id: Str) -> Text? {
  // The rules and the code both call this, so only these claims would notice a mistake in it.
  claim if result is some(id) {
    @proposals.row(id) is some(found) and found.terms.alert_id == alert_id and found.closing is none
  }

  claim if result is none {
    every id: Text {
      if @proposals.row(id) is some(other) and other.closing is none {
        other.terms.alert_id != alert_id
      }
    }
  }

  @proposals.find(it => it.open, alert_id)?.0
}

// ## The store

pub const database = saved_state.Database<State>.new()

// Users sign in with an email address that they've shown is theirs. Their session is in a cookie.
pub const store_options: saved_state.Options = saved_state.Options {
  members: members.Options {
    token_transport: :cookie,
    names: :confirmed_emails,
    // So that an admin who leaves can be removed by another.
    top_role: Role.admin.rank(),
  },
}
