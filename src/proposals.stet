// An owner's proposals to raise a threshold.
import calls
import server/backend { Tx, User }
import ../share/cases { Case, Note, PlayedDown }
import ../share/readings { Reading, written }
import ../share/replay { Replay, Score, survives }
import ./access
import ./alerts
import ./state { Closing, State, Terms }

pub type Verdict = state.Verdict

pub data Ending { verdict: Verdict, by: Text, at: Moment, note: Text }

// `ending` is none while it's open.
pub data Proposal {
  key id: Text,
  alert_id: Text,
  alert: Text,
  unit: Text,
  from: Reading,
  to: Reading,
  proposer: Text,
  proposed_at: Moment,
  reason: Text,
  ending: Ending?,
}

fn shown(db: State, id: Str, saved: state.Proposal) -> Proposal {
  claim result.id == id
    and (result.alert_id, result.from, result.to)
      == (saved.terms.alert_id, saved.terms.from, saved.terms.to)
    and (result.proposed_at, result.reason) == (saved.terms.proposed_at, saved.terms.reason)
    and result.ending?.verdict == saved.closing?.verdict
  claim db.alerts.row(saved.terms.alert_id) is some(alert)
    and (result.alert, result.unit) == (saved.heading(alert).name, saved.heading(alert).unit)

  terms = saved.terms
  heading = saved.heading(db.alert_of(terms.alert_id))
  Proposal {
    id,
    alert_id: terms.alert_id,
    alert: heading.name,
    unit: heading.unit,
    from: terms.from,
    to: terms.to,
    proposer: db.name_of(terms.proposer_id),
    proposed_at: terms.proposed_at,
    reason: terms.reason,
    ending: saved.closing.map(it => Ending {
      verdict: it.verdict,
      by: db.name_of(it.by_id),
      at: it.at,
      note: it.note,
    }),
  }
}

// An open proposal is replayed afresh each time. A closed one keeps the replay that it closed with.
fn replay_of(db: State, saved: state.Proposal) -> Frozen<Replay> {
  claim match saved.closing {
    some(closing) => result == closing.replay
    none => db.replay(saved.terms.alert_id, saved.terms.to) == result.value
  }

  saved.closing?.replay else Frozen.of(replay_now(db, saved.terms))
}

pub fn replay_now(db: State, terms: Terms) -> Replay {
  db.replay(terms.alert_id, terms.to) else panic("a threshold stays put while a proposal is open")
}

// `already_silent` counts the saved, missed and unlabelled alarms that were below the threshold
// anyway.
pub data Summary { proposal: Proposal, score: Score, already_silent: Int }

spec fn has_true_score(db: State, listed: Summary) -> Bool {
  saved = db.proposals.row(listed.proposal.id) else return false
  match saved.closing {
    some(closing) => listed.score == closing.replay.score()
    none => db.replay(saved.terms.alert_id, saved.terms.to)?.score() == listed.score
  }
}

fn summary(db: State, id: Str, saved: state.Proposal) -> Summary {
  claim result.proposal == shown(db, id, saved)
  claim if db.proposals.row(id) == saved { has_true_score(db, result) }

  replay = replay_of(db, saved)
  already_silent = replay.saved.count(case => not survives(case, saved.terms.from))
    + replay.missed.count(case => not survives(case, saved.terms.from))
    + replay.unlabelled_silenced.count(case => not survives(case, saved.terms.from))
  Summary { proposal: shown(db, id, saved), score: replay.score(), already_silent }
}

// The open proposals, with the one that has waited longest first.
export query waiting(_user: User, db: State) -> List<Summary> {
  claim if succeeds {
    every listed in result { has_true_score(db, listed) }
  }

  rows = db.proposals.all_by(it => it.open).to_list()
  open = rows.map(((id, saved)) => summary(db, id, saved))
  open.sorted_by(it => it.proposal.proposed_at)
}

export query waiting_count(_user: User, db: State) -> Int {
  db.proposals.all_by(it => it.open).count()
}

// The closed proposals of one alert, or of them all.
export query closed(_user: User, db: State, alert_id: Text?) -> List<Summary> {
  claim if succeeds {
    every listed in result { has_true_score(db, listed) }
  }

  rows = match alert_id {
    some(id) => db.proposals.all_with_key(it => it.alert, id).to_list()
    none => db.proposals.all().to_list()
  }

  rows
    .filter(((_, saved)) => saved.closing is not none)
    .map(((id, saved)) => summary(db, id, saved))
}

// How the missed list has changed since the proposal was made. An owner may have logged the awkward
// cases themselves, so a lead should see any that have gone or been played down. `left` and
// `edited` have them as they were then.
pub data Drift { joined: List<Case>, left: List<Case>, edited: List<Case> }

spec fn Drift.lists(self, case: Case) -> Bool {
  @joined.has(case) or @left.has(case) or @edited.has(case)
}

fn drift(first: [Case], latest: [Case]) -> Drift {
  claim result.joined == latest.filter(case => first.all(other => other.id != case.id))
  claim result.left == first.filter(case => latest.all(other => other.id != case.id))
  claim result.edited
    == first.filter(case => latest.any(other => other.id == case.id) and not latest.has(case))

  // Each problem that the owner proposed it with is still in view, just as it read then.
  claim every case in first { latest.has(case) or result.lists(case) }

  Drift {
    joined: without(latest, first),
    left: without(first, latest),
    edited: edited_in(first, latest),
  }
}

fn without(cases: [Case], others: [Case]) -> List<Case> {
  claim result == cases.filter(case => others.all(other => other.id != case.id))

  other_ids = Set.of(others.map(case => case.id))
  cases.filter(case => not other_ids.has(case.id))
}

fn edited_in(cases: [Case], others: [Case]) -> List<Case> {
  claim result
    == cases.filter(case => others.any(other => other.id == case.id) and not others.has(case))

  (other_ids, exact) = (Set.of(others.map(case => case.id)), Set.of(others))
  cases.filter(case => other_ids.has(case.id) and not exact.has(case))
}

pub data ProposalPage {
  proposal: Proposal,
  replay: Replay,
  drift: Drift,
  played_down: List<PlayedDown>,
  may_withdraw: Bool,
  may_decide: Bool,
}

export query one(user: User, db: State, id: Text) -> ProposalPage {
  claim succeeds == (db.proposals.row(id) is not none)
  claim if succeeds and db.proposals.row(id) is some(stored) {
    result.proposal == shown(db, id, stored)
      and result.replay == replay_of(db, stored).value
      and result.drift == drift(stored.terms.missed, result.replay.missed)
      and result.played_down
        == (stored.closing?.played_down.value else db.played_down(stored.terms))
  }

  // An open proposal has in view every alarm that it would ever have missed.
  claim if succeeds and db.proposals.row(id) is some(stored) and stored.closing is none {
    every alarm_id: Text {
      if db.as_first_missed(stored.terms.alert_id, alarm_id, stored.terms.to) is not none {
        result.replay.missed.any(case => case.id == alarm_id)
          or result.drift.left.any(case => case.id == alarm_id)
          or result.played_down.any(it => it.case.id == alarm_id)
      }
    }
  }

  saved = access.proposal(db, id)
  replay = replay_of(db, saved)
  ProposalPage {
    proposal: shown(db, id, saved),
    drift: drift(saved.terms.missed, replay.missed),
    replay: replay.value,
    played_down: saved.closing?.played_down.value else db.played_down(saved.terms),
    may_withdraw: access.may_propose(user, db.alert_of(saved.terms.alert_id)),
    may_decide: access.is_lead(user),
  }
}

// Returns the proposal's id.
export mutation propose(
  user: User,
  edit db: State,
  edit tx: Tx,
  alert_id: Text,
  threshold: Reading,
  reason: Note,
) -> Text {
  claim succeeds
    == ((old db).alerts.row(alert_id) is some(found)
      and found.owner_id == user.id
      and not found.is_retired
      and found.threshold < threshold
      and (old db).open_proposal(alert_id) is none)
  claim if succeeds {
    db.proposals.row(result)?.terms is some(made)
      and (made.alert_id, made.to, made.reason) == (alert_id, threshold, reason)
  }

  alert = access.alert_to_tune(db, user, alert_id)
  alerts.check_is_in_use(alert)
  if threshold <= alert.threshold {
    current = written(alert.threshold, alert.details.unit)
    fail calls.invalid("A proposal has to be higher than the current threshold, {current}.")
  }

  if db.open_proposal(alert_id) is not none {
    fail calls.invalid("This alert already has an open proposal. Withdraw that one first.")
  }

  terms = Terms {
    alert_id,
    from: alert.threshold,
    to: threshold,
    proposer_id: user.id,
    proposed_at: tx.now,
    reason,
    missed: Frozen.of(db.replay(alert_id, threshold)?.missed else panic("it's higher")),
  }

  id = tx.new_id()
  db.proposals.insert(id, state.Proposal(terms))
  id
}

// A proposal's terms never change, so its id says all that the owner saw.
export mutation withdraw(user: User, edit db: State, edit tx: Tx, id: Text) {
  claim succeeds
    == ((old db).proposals.row(id) is some(proposal)
      and proposal.closing is none
      and (old db).alerts.row(proposal.terms.alert_id)?.owner_id == user.id)
  claim if succeeds {
    db.proposals.row(id)?.closing?.verdict == :withdrawn
      and db.proposals.differs_only_at((old db).proposals, id)
  }

  saved = access.proposal(db, id)
  _ = access.alert_to_tune(db, user, saved.terms.alert_id)
  check_is_open(db, saved)
  close(edit db, tx, id, saved, :withdrawn, "")
}

pub fn check_is_open(db: State, saved: state.Proposal) {
  if saved.closing is some(closing) {
    closer = db.name_of(closing.by_id)
    fail calls.invalid("{closer} has already {closing.verdict.name} this proposal.")
  }
}

pub fn close(edit db: State, tx: Tx, id: Str, saved: state.Proposal, verdict: Verdict, note: Note) {
  closing = Closing {
    verdict,
    by_id: tx.user_id,
    at: tx.now,
    note,
    replay: Frozen.of(replay_now(db, saved.terms)),
    heading: db.alert_of(saved.terms.alert_id).heading(),
    played_down: Frozen.of(db.played_down(saved.terms)),
  }

  db.proposals.put(id, saved.closed(closing))
}
