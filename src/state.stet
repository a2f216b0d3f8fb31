// What the server saves. Rows are held in memory, and each change is synced to a log on disk before
// the reply is sent. rules.stet says how they may change.
import unicode
import server/members
import server/saved_state
import server/store
import ../share/cases { Case, Note, PlayedDown, Present, Report }
import ../share/readings { Reading }
import ../share/replay { Replay, replay }
import ./roles { Role }
import ./rules

// A form shows the message that follows each `where`.
pub type UserName = Text
  where not it.is_blank() and it.char_count() <= 100, "Enter a name of up to 100 characters."

pub type AlertName = Text
  where not it.is_blank() and it.char_count() <= 80, "Enter a name of up to 80 characters."

pub type Unit = Text where it.char_count() <= 12, "Keep the unit to 12 characters."

// ## Alerts

pub data AlertDetails { name: AlertName, unit: Unit, description: Note }

// What a proposal shows of its alert.
pub data Heading { name: AlertName, unit: Unit }

// `first_threshold` is the one that it was added with. `unedited` is its heading from before its
// details were first edited, and is none until then.
pub data Alert {
  details: AlertDetails,
  owner_id: Text,
  first_threshold: Reading,
  threshold: Reading,
  is_retired: Bool = false,
  unedited: Heading? = none,
} where first_threshold <= threshold

pub fn Alert.heading(self) -> Heading {
  claim result.name == @details.name and result.unit == @details.unit

  Heading { name: @details.name, unit: @details.unit }
}

pub fn Alert.first_heading(self) -> Heading { @unedited else @heading() }

pub data AlertIndexes { name: store.Index<Text> }

pub AlertIndexes is store.Indexes<Text, Alert> {
  fn add_keys(edit self, _id: Text, alert: Alert) {
    if not alert.is_retired { @name.add_unique(unicode.name_key(alert.details.name)) }
  }
}

// ## Alarms

// `import_id` is none if it was logged by hand. Until it has a label, `logger_id` is its
// importer's. `moved_from` is an imported alarm's time from before that was first corrected.
pub data Alarm {
  alert_id: Text,
  logger_id: Text,
  report: Report,
  was_relabelled: Bool = false,
  import_id: Text? = none,
  moved_from: Moment? = none,
}

// The time that it was imported with. If it was moved before that was kept, it's the time that it
// was left at.
pub fn Alarm.imported_time(self) -> Moment? {
  if @import_id is none { none } else { @moved_from else @report.fired_at }
}

pub data AlarmIndexes {
  alert: store.Index<Text>,
  fired: store.Index<Moment>,
  firing: store.Index<(Text, Moment)>,
  by_hand: store.Index<(Text, Moment)>,
  real_by_hand: store.Index<(Text, Moment)>,
  imported: store.Index<(Text, Text)>,  // by the import's id and the logger's
  imported_firing: store.Index<(Text, Moment)>,
}

pub AlarmIndexes is store.Indexes<Text, Alarm> {
  fn add_keys(edit self, _id: Text, alarm: Alarm) {
    @alert.add(alarm.alert_id)
    @fired.add(alarm.report.fired_at)
    @firing.add_unique((alarm.alert_id, alarm.report.fired_at))
    match alarm.import_id {
      none => {
        @by_hand.add((alarm.alert_id, alarm.report.fired_at))
        if alarm.report.label is :real {
          @real_by_hand.add((alarm.alert_id, alarm.report.fired_at))
        }
      }
      some(import_id) => @imported.add((import_id, alarm.logger_id))
    }

    if alarm.imported_time() is some(at) { @imported_firing.add_unique((alarm.alert_id, at)) }
  }
}

// What's kept of an alarm once it has been changed as a real problem. No replay reads it.
//
// `lows` has, oldest first, each earlier version that was a real problem with a lower reading than
// all those before it. No other version can be the first that a threshold would have missed.
pub data Trace { lows: Frozen<List<Alarm>>, changed_at: Moment, is_deleted: Bool }

// Both are by the alert's id.
pub data TraceIndexes { alert: store.Index<Text>, deleted: store.Index<Text> }

pub TraceIndexes is store.Indexes<(Text, Text), Trace> {
  fn add_keys(edit self, key: (Text, Text), trace: Trace) {
    @alert.add(key.0)
    if trace.is_deleted { @deleted.add(key.0) }
  }
}

// ## Imports

// `added` is how many alarms it added, and `labels_set` how many others it labelled or relabelled.
pub data Import {
  importer_id: Text,
  file_name: Text,
  at: Moment,
  added: Int,
  is_taken_back: Bool = false,
  labels_set: Int = 0,
}

pub data ImportIndexes { importer: store.Index<Text> }

pub ImportIndexes is store.Indexes<Text, Import> {
  fn add_keys(edit self, _id: Text, saved: Import) { @importer.add(saved.importer_id) }
}

// ## Proposals

// A proposal holds a copy of every alarm of its alert, and is never removed. Those copies are
// Frozen, so that reading a proposal, or a list of them all, doesn't copy them again.

// `missed` is the list of missed problems that the owner proposed it with.
pub data Terms {
  alert_id: Text,
  from: Reading,
  to: Reading,
  proposer_id: Text,
  proposed_at: Moment,
  reason: Note,
  missed: Frozen<List<Case>>,
} where from < to

pub type Verdict = adopted | rejected | withdrawn

// How a proposal ended. It has its own copy of the replay, the played-down problems and the alert's
// heading, since those can all change later. `heading` is none only if it was closed before
// headings were saved.
pub data Closing {
  verdict: Verdict,
  by_id: Text,
  at: Moment,
  note: Note,
  replay: Frozen<Replay>,
  heading: Heading? = none,
  played_down: Frozen<List<PlayedDown>> = Frozen.of([]),
}

// Other modules can't write `closing`, so main.stet can list all the code that closes a proposal.
pub type Proposal { pub readonly terms: Terms, pub readonly closing: Closing? = none }

pub Proposal is store.Row

pub fn Proposal.new(take terms: Terms) -> Proposal { Proposal { terms } }

pub fn Proposal.closed(self, take closing: Closing) -> Proposal { Proposal { ..self, closing } }

// An open proposal follows its alert, whose unit can't change meanwhile. A closed one doesn't.
pub fn Proposal.heading(self, alert: Alert) -> Heading {
  claim if @closing is none { result == alert.heading() }
  claim if @closing?.heading is some(kept) { result == kept }

  closing = @closing else return alert.heading()
  closing.heading else alert.first_heading()
}

// Both are by the alert's id.
pub data ProposalIndexes { alert: store.Index<Text>, open: store.Index<Text> }

pub ProposalIndexes is store.Indexes<Text, Proposal> {
  fn add_keys(edit self, _id: Text, proposal: Proposal) {
    @alert.add(proposal.terms.alert_id)
    if proposal.closing is none { @open.add_unique(proposal.terms.alert_id) }
  }
}

// ## The store

// The whole team reads the whole notebook, so no table is private, though each person is only shown
// their own imports. Most are keyed by id, and a trace by its alert's id and its alarm's.
pub type State {
  // Show these to others, and not email addresses.
  pub names: store.Table<Text, UserName> = store.Table(),
  pub alerts: store.Table<Text, Alert, store.InMemory, AlertIndexes> = store.Table(),
  pub alarms: store.Table<Text, Alarm, store.InMemory, AlarmIndexes> = store.Table(),
  pub traces: store.Table<(Text, Text), Trace, store.InMemory, TraceIndexes> = store.Table(),
  pub imports: store.Table<Text, Import, store.InMemory, ImportIndexes> = store.Table(),
  // By an alert's id and a time, the id of the imported alarm that had been moved there when a file
  // with that time was imported. An entry means nothing once its alarm is deleted.
  pub matched_times: store.Table<(Text, Moment), Text> = store.Table(),
  pub proposals: store.Table<Text, Proposal, store.InMemory, ProposalIndexes> = store.Table(),
}

pub State is store.Tables

pub fn State.name_of(self, user_id: Str) -> Text { @names.get(user_id) else "" }

// The alert that a saved alarm or proposal belongs to.
pub fn State.alert_of(self, alert_id: Str) -> Alert {
  @alerts.get(alert_id) else panic("an alert is never removed")
}

pub fn State.case_of(self, id: Str, alarm: Alarm) -> Case {
  Case {
    id,
    report: alarm.report,
    logged_by: @name_of(alarm.logger_id),
    was_relabelled: alarm.was_relabelled,
    is_imported: alarm.import_id is not none,
  }
}

// An alert's alarms, newest first.
pub fn State.cases(self, alert_id: Str) -> List<Case> {
  // None is left out.
  claim every id: Text {
    if @alarms.row(id) is some(alarm) and alarm.alert_id == alert_id {
      result.any(case => case.id == id and case.report == alarm.report)
    }
  }

  // None is another alert's, or made up, and each is as it was logged.
  claim every case in result {
    @alarms.row(case.id) is some(alarm)
      and alarm.alert_id == alert_id
      and case.report == alarm.report
      and case.logged_by == (@names.row(alarm.logger_id) else "")
      and case.was_relabelled == alarm.was_relabelled
      and case.is_imported == (alarm.import_id is not none)
  }

  // None is listed twice.
  claim result.all_distinct(case => case.id)

  // The newest comes first.
  claim every i in 1..result.size {
    result[i - 1].report.fired_at.ms() >= result[i].report.fired_at.ms()
  }

  logged = @alarms.all_with_key(it => it.alert, alert_id).to_list()
  logged.map(((id, alarm)) => @case_of(id, alarm)).sorted_by(case => -case.report.fired_at.ms())
}

// The id of the alert's alarm that's nearest to `at`, if any is within ten minutes. Of two that are
// as near, it's the earlier.
pub fn State.nearby_alarm(self, alert_id: Str, at: Moment) -> Text? {
  claim if result is some(id) { @is_between(id, alert_id, at - 10m, at + 10m) }
  claim if result is none {
    every id: Text { not @is_between(id, alert_id, at - 10m, at + 10m) }
  }

  nearby = @alarms_between(alert_id, at - 10m, at + 10m)
  nearby.min_by(((_, alarm)) => (distance(alarm.report.fired_at, at), alarm.report.fired_at))?.0
}

spec fn State.is_between(self, id: Text, alert_id: Str, first: Moment, last: Moment) -> Bool {
  @alarms.row(id) is some(alarm)
    and alarm.alert_id == alert_id
    and first <= alarm.report.fired_at <= last
}

fn State.alarms_between(self, alert_id: Text, first: Moment, last: Moment) -> List<(Text, Alarm)> {
  claim every row in result { @is_between(row.0, alert_id, first, last) }
  claim every id: Text {
    if @is_between(id, alert_id, first, last) { result.any(row => row.0 == id) }
  }

  @alarms.all_by(it => it.firing).from((alert_id, first)).through((alert_id, last)).to_list()
}

// Whether an alarm that wasn't imported is within ten minutes of `at`.
pub fn State.has_hand_logged_near(self, alert_id: Text, at: Moment) -> Bool {
  claim result or @is_clear_of_hand_logged(alert_id, at)

  near = @alarms.all_by(it => it.by_hand).from((alert_id, at - 10m)).through((alert_id, at + 10m))
  not near.limit(1).keys().is_empty()
}

pub spec fn State.is_clear_of_hand_logged(self, alert_id: Text, at: Moment) -> Bool {
  every id: Text {
    if @is_between(id, alert_id, at - 10m, at + 10m) { @alarms.row(id)?.import_id is not none }
  }
}

// Whether a real problem that wasn't imported is within ten minutes of `at`.
pub fn State.has_real_hand_logged_near(self, alert_id: Text, at: Moment) -> Bool {
  claim result == any id: Text { @is_real_hand_logged_near(id, alert_id, at) }

  near =
    @alarms.all_by(it => it.real_by_hand).from((alert_id, at - 10m)).through((alert_id, at + 10m))
  found = near.limit(1).keys()
  prove every id in found { @is_real_hand_logged_near(id, alert_id, at) }
  not found.is_empty()
}

spec fn State.is_real_hand_logged_near(self, id: Text, alert_id: Text, at: Moment) -> Bool {
  @is_between(id, alert_id, at - 10m, at + 10m)
    and @alarms.row(id) is some(alarm)
    and alarm.import_id is none
    and alarm.report.label is :real
}

// The nearest alarm within ten minutes of `at` that wasn't imported, or the earlier of two. A file
// asks this for each row, so it reads only the one on each side.
pub fn State.nearest_hand_logged(self, alert_id: Text, at: Moment) -> Alarm? {
  earlier = @alarms.all_by(it => it.by_hand).from((alert_id, at - 10m)).through((alert_id, at))
  later = @alarms.all_by(it => it.by_hand).from((alert_id, at)).through((alert_id, at + 10m))
  neighbours = earlier.reversed().limit(1).values() + later.limit(1).values()
  neighbours.min_by(it => (distance(it.report.fired_at, at), it.report.fired_at))
}

// No alarm of the alert was imported with that time, wherever it has been moved since.
pub spec fn State.is_new_to_imports(self, alert_id: Text, at: Moment) -> Bool {
  every id: Text {
    if @alarms.row(id) is some(alarm) and alarm.alert_id == alert_id { alarm.imported_time() != at }
  }
}

pub fn State.is_imported_alarm_at(self, id: Text, place: (Text, Moment)) -> Bool {
  @alarms.get(id) is some(alarm)
    and alarm.import_id is not none
    and (alarm.alert_id, alarm.report.fired_at) == place
}

fn distance(a: Moment, b: Moment) -> Duration { max(a, b) - min(a, b) }

// How many alarms count toward an alert's limit. A proposal can hold any of them.
pub fn State.alarms_held(self, alert_id: Str) -> Int {
  // The store's counts stop far past the limit.
  claim result == @places_taken(alert_id) or min(result, @places_taken(alert_id)) >= 1 << 50

  present = @alarms.count_by(it => it.alert, alert_id)
  prove present == min(@alarm_count(alert_id), 1 << 50)
  deleted = @traces.count_by(it => it.deleted, alert_id)
  prove deleted == min(@deleted_count(alert_id), 1 << 50)
  present + deleted
}

pub spec fn State.places_taken(self, alert_id: Str) -> Int {
  @alarm_count(alert_id) + @deleted_count(alert_id)
}

spec fn State.deleted_count(self, alert_id: Str) -> Int { @deleted_of(alert_id).size() }

spec fn State.deleted_of(self, alert_id: Str) -> SpecMap<(Text, Text), Trace> {
  @traces.contents().filter((key, trace) => key.0 == alert_id and trace.is_deleted)
}

pub spec fn State.alarm_count(self, alert_id: Str) -> Int { @alarms_of(alert_id).size() }

pub spec fn State.alarms_of(self, alert_id: Str) -> SpecMap<Text, Alarm> {
  @alarms.contents().filter((_, alarm) => alarm.alert_id == alert_id)
}

// Editing an alarm of `edited_alert`, and leaving its trace, takes none of any alert's room.
pub proof fn editing_takes_no_room(
  before: State,
  after: State,
  edited_alert: Text,
  id: Text,
  alert_id: Text,
) {
  spec key = (edited_alert, id)

  require after.alarms.differs_only_at(before.alarms, id)
    and before.alarms.row(id)?.alert_id == edited_alert
    and after.alarms.row(id)?.alert_id == edited_alert
  require after.traces.differs_only_at(before.traces, key)
    and (after.traces.row(key) == before.traces.row(key)
      or after.traces.row(key)?.is_deleted == false)

  claim after.alarm_count(alert_id) == before.alarm_count(alert_id)
  claim after.places_taken(alert_id) <= before.places_taken(alert_id)

  if alert_id == edited_alert and after.alarms.row(id) is some(alarm) {
    prove after.alarms_of(alert_id) == before.alarms_of(alert_id).with_entry(id, alarm)
  } else {
    prove after.alarms_of(alert_id) == before.alarms_of(alert_id)
  }

  prove after.deleted_of(alert_id) == before.deleted_of(alert_id)
    or after.deleted_of(alert_id) == before.deleted_of(alert_id).without(key)
}

// It's none if there's no such alert, or if the threshold is below its current one.
pub fn State.replay(self, alert_id: Str, threshold: Reading) -> Replay? {
  claim (result is not none)
    == (@alerts.row(alert_id) is some(found) and found.threshold <= threshold)
  claim if @alerts.row(alert_id) is some(found) {
    result == replay(@cases(alert_id), found.threshold, threshold)
  }

  alert = try @alerts.get(alert_id)
  replay(@cases(alert_id), alert.threshold, threshold)
}

// An alarm as it was first recorded as a real problem below `threshold`, if it ever was.
pub spec fn State.as_first_missed(self, alert_id: Text, id: Text, threshold: Reading) -> Alarm? {
  earlier = @traces.row((alert_id, id))?.lows.first_where(low => low.report.peak < threshold)
  if earlier is not none { return earlier }
  if @misses(alert_id, id, threshold) { @alarms.row(id) } else { none }
}

spec fn State.misses(self, alert_id: Text, id: Text, threshold: Reading) -> Bool {
  @alarms.row(id) is some(alarm)
    and alarm.alert_id == alert_id
    and alarm.report.label is :real
    and alarm.report.peak < threshold
}

// It's as it first read when it would have been missed, says truly what it is now, and isn't
// missed.
spec fn State.is_played_down(self, listed: PlayedDown, alert_id: Text, threshold: Reading) -> Bool {
  id = listed.case.id
  @as_first_missed(alert_id, id, threshold) is some(first)
    and listed.case == @case_of(id, first)
    and listed.changed_at == @traces.row((alert_id, id))?.changed_at
    and listed.present?.label == @alarms.row(id)?.report.label
    and listed.present?.peak == @alarms.row(id)?.report.peak
    and not @misses(alert_id, id, threshold)
}

// The problems that an open proposal would have missed, apart from those that it does miss or was
// made with. The newest comes first.
pub fn State.played_down(self, terms: Terms) -> List<PlayedDown> {
  // None is left out.
  claim every id: Text {
    if @as_first_missed(terms.alert_id, id, terms.to) is not none {
      @misses(terms.alert_id, id, terms.to)
        or terms.missed.any(case => case.id == id)
        or result.any(it => it.case.id == id)
    }
  }

  // None is made up, or shown as having left the list too.
  claim every listed in result {
    @is_played_down(listed, terms.alert_id, terms.to)
      and terms.missed.all(case => case.id != listed.case.id)
  }

  made_with = Set.of(terms.missed.map(case => case.id))
  others = @traced_alarms(terms.alert_id).filter(id => not made_with.has(id))
  found = others.filter_map(id => @as_played_down(terms.alert_id, id, terms.to))
  newest_first(found)
}

fn State.traced_alarms(self, alert_id: Text) -> List<Text> {
  claim every id: Text {
    if @traces.row((alert_id, id)) is not none { result.has(id) }
  }

  @traces.all_with_key(it => it.alert, alert_id).keys().map(((_, id)) => id)
}

fn newest_first(problems: [PlayedDown]) -> List<PlayedDown> {
  claim is_permutation(result, problems)

  problems.sorted_by(it => it.case.report.fired_at).reversed()
}

fn State.as_played_down(self, alert_id: Text, id: Text, threshold: Reading) -> PlayedDown? {
  claim match result {
    some(listed) => listed.case.id == id and @is_played_down(listed, alert_id, threshold)
    none => @as_first_missed(alert_id, id, threshold) is none or @misses(alert_id, id, threshold)
  }

  trace = try @traces.get((alert_id, id))
  first = try trace.lows.first_where(low => low.report.peak < threshold)
  alarm = @alarms.get(id)
  present = alarm.map(it => Present { label: it.report.label, peak: it.report.peak })
  is_missed = present is some(now) and now.label is :real and now.peak < threshold
  if is_missed and alarm?.alert_id == alert_id { return none }
  PlayedDown { case: @case_of(id, first), changed_at: trace.changed_at, present }
}

// The id of an alert's open proposal.
pub fn State.open_proposal(self, alert_id: Str) -> Text? {
  // The rules and the code both call this, so only these claims would notice a mistake in it.
  claim if result is some(id) {
    @proposals.row(id) is some(found) and found.terms.alert_id == alert_id and found.closing is none
  }

  claim if result is none {
    every id: Text {
      if @proposals.row(id) is some(other) and other.closing is none {
        other.terms.alert_id != alert_id
      }
    }
  }

  @proposals.find(it => it.open, alert_id)?.0
}

pub const database = saved_state.Database<State>.new()

// Users sign in with an email address that they've shown is theirs. Their session is in a cookie.
pub const store_options: saved_state.Options = saved_state.Options {
  members: members.Options {
    token_transport: :cookie,
    names: :confirmed_emails,
    // So that an admin who leaves can be removed by another.
    top_role: Role.admin.rank(),
  },
}

pub State is saved_state.Stored {
  keeps_members = true
  keeps_jobs = true
  staff_role = Role.lead.rank()  // The lowest rank for an export that takes `Staff`.

  // This runs after every change, whichever mutation made it. If a rule is broken, nothing is
  // saved. Each `proved require` has `stet prove` show that no mutation breaks that rule.
  fn rules(before: State, after: State, edit tx: saved_state.Tx) {
    // A new table won't compile until it's listed here. Give it rules too.
    State {
      names: _,
      alerts: _,
      alarms: _,
      traces: _,
      imports: _,
      matched_times: _,
      proposals: _,
    } = after

    kept_names = tx.keeps_rule(
      "only a lead can set someone else's name",
      rules.names_are_own(before, after, tx),
    )
    proved require kept_names

    kept_apart = tx.keeps_rule(
      "nobody is given a name that reads like someone else's",
      rules.names_are_distinct(before, after, tx),
    )
    proved require kept_apart

    kept_owners = tx.keeps_rule(
      "only its owner or a lead changes an alert",
      rules.alerts_are_managed(before, after, tx),
    )
    proved require kept_owners

    kept_alerts = tx.keeps_rule("an alert is never removed", rules.alerts_are_kept(before, after))
    proved require kept_alerts

    kept_origins =
      tx.keeps_rule("an alert remembers how it began", rules.origins_are_kept(before, after))
    proved require kept_origins

    kept_units = tx.keeps_rule(
      "an alert's unit doesn't change while a proposal is open",
      rules.units_wait(before, after),
    )
    proved require kept_units

    kept_in_use = tx.keeps_rule(
      "an alert isn't retired while a proposal is open",
      rules.retirements_wait(before, after),
    )
    proved require kept_in_use

    kept_retirement = tx.keeps_rule(
      "only an alert that's in use takes alarms and proposals",
      rules.additions_have_alerts(before, after),
    )
    proved require kept_retirement

    kept_loggers = tx.keeps_rule(
      "only the person who logs an alarm changes it",
      rules.alarms_are_own(before, after, tx),
    )
    proved require kept_loggers

    kept_places =
      tx.keeps_rule("an alarm stays with its alert", rules.alarms_stay_put(before, after))
    proved require kept_places

    kept_sources = tx.keeps_rule("an imported alarm says so", rules.sources_are_kept(before, after))
    proved require kept_sources

    kept_imported_times = tx.keeps_rule(
      "an alarm remembers the time that it was imported with",
      rules.imported_times_are_kept(before, after),
    )
    proved require kept_imported_times

    kept_matched_times = tx.keeps_rule(
      "a matched time is one that its imported alarm had, and is never forgotten",
      rules.matched_times_are_true(before, after),
    )
    proved require kept_matched_times

    kept_labels = tx.keeps_rule(
      "only an import makes an unlabelled alarm, and nobody corrects it",
      rules.unlabelled_alarms_wait(before, after),
    )
    proved require kept_labels

    kept_importers =
      tx.keeps_rule("an import is its importer's own", rules.imports_are_own(before, after, tx))
    proved require kept_importers

    kept_possible = tx.keeps_rule(
      "an alarm has a reading and a time that it could have fired at",
      rules.alarms_are_possible(before, after, tx),
    )
    proved require kept_possible

    kept_limit =
      tx.keeps_rule("an alert takes at most 10,000 alarms", rules.alarms_fit(before, after))
    proved require kept_limit

    kept_marks = tx.keeps_rule("a relabelled alarm says so", rules.relabelling_shows(before, after))
    proved require kept_marks

    kept_problems = tx.keeps_rule(
      "a real problem that's changed or deleted leaves a trace",
      rules.real_problems_leave_traces(before, after, tx),
    )
    proved require kept_problems

    kept_traces =
      tx.keeps_rule("a trace only gains what its alarm said", rules.traces_are_true(before, after))
    proved require kept_traces

    kept_proposers = tx.keeps_rule(
      "only an alert's owner proposes, and only to raise its threshold",
      rules.proposals_are_owners(before, after, tx),
    )
    proved require kept_proposers

    kept_first_lists = tx.keeps_rule(
      "a proposal opens with a true list of missed problems",
      rules.proposals_have_true_replays(before, after),
    )
    proved require kept_first_lists

    kept_history = tx.keeps_rule(
      "a proposal changes only by being closed",
      rules.proposals_are_kept(before, after),
    )
    proved require kept_history

    kept_closers = tx.keeps_rule(
      "only a lead decides a proposal, and only the owner withdraws it",
      rules.closings_are_allowed(before, after, tx),
    )
    proved require kept_closers

    kept_evidence = tx.keeps_rule(
      "a proposal closes with a true replay",
      rules.closings_have_true_replays(before, after),
    )
    proved require kept_evidence

    kept_played_down = tx.keeps_rule(
      "a proposal closes with a true list of played-down problems",
      rules.closings_keep_the_played_down(before, after),
    )
    proved require kept_played_down

    kept_headings = tx.keeps_rule(
      "a proposal closes with its alert's name and unit",
      rules.closings_have_true_headings(before, after),
    )
    proved require kept_headings

    kept_thresholds = tx.keeps_rule(
      "a threshold changes exactly when a proposal is adopted",
      rules.thresholds_follow_adoptions(before, after)
        and rules.adoptions_take_effect(before, after),
    )
    proved require kept_thresholds

    // The rules above are about rows. This is what they're for, as a reader sees it.
    if not tx.skips_proof {
      proved require rules.proposals_read_the_same(before, after)
      proved require rules.missed_problems_are_remembered(before, after)
      proved require rules.labelled_alarms_are_left_alone(before, after, tx.user_id)
    }
  }
}
