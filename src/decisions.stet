// A lead's decision on a proposal.
import calls { Seen }
import server/backend { Tx, User }
import ../share/cases { Case, Note }
import ../share/replay { list_has_changed, unlabelled_have_changed }
import ./access
import ./proposals
import ./roles { Role }
import ./state { Alert, State }

// What an adoption rests on. The page sends back the one that the lead had in view.
// `unlabelled` has those that it would silence. A page from an earlier release shows none.
pub data Review { proposal_id: Text, missed: List<Case>, unlabelled: List<Case> = [] }

export mutation adopt(user: User, edit db: State, edit tx: Tx, seen: Seen<Review>, note: Note) {
  spec target = (old db).proposals.row(seen.value.proposal_id)

  // It goes through exactly when a lead has seen the lists that an open proposal's replay gives
  // now.
  claim succeeds
    == (user.role >= Role.lead.rank()
      and target is some(proposal)
      and proposal.closing is none
      and (old db).replay(proposal.terms.alert_id, proposal.terms.to) is some(replayed)
      and replayed.missed == seen.value.missed
      and replayed.unlabelled_silenced == seen.value.unlabelled)

  // No real problem on record is silenced unless the lead saw it, just as it's recorded.
  claim if succeeds and target?.terms is some(proposed) {
    every id: Text {
      if (old db).alarms.row(id) is some(alarm)
          and alarm.alert_id == proposed.alert_id
          and alarm.report.label is :real
          and alarm.report.peak < proposed.to {
        seen.value.missed.any(case => case.id == id and case.report == alarm.report)
      }
    }
  }

  // Nor is any other alarm, unless someone has said that it was false.
  claim if succeeds and target?.terms is some(proposed) {
    every id: Text {
      if (old db).alarms.row(id) is some(alarm)
          and alarm.alert_id == proposed.alert_id
          and alarm.report.label is :unlabelled
          and alarm.report.peak < proposed.to {
        seen.value.unlabelled.any(case => case.id == id and case.report == alarm.report)
      }
    }
  }

  // What's recorded as adopted is that proposal, with those lists.
  claim if succeeds {
    db.proposals.row(seen.value.proposal_id)?.closing is some(closing)
      and closing.verdict == :adopted
      and closing.replay.missed == seen.value.missed
      and closing.replay.unlabelled_silenced == seen.value.unlabelled
      and db.proposals.differs_only_at((old db).proposals, seen.value.proposal_id)
  }

  id = seen.value.proposal_id
  saved = access.proposal_to_decide(db, user, id)
  proposals.check_is_open(db, saved)
  now = proposals.replay_now(db, saved.terms)
  seen.check_unchanged(
    Review { proposal_id: id, missed: now.missed, unlabelled: now.unlabelled_silenced },
    if now.missed != seen.value.missed { list_has_changed } else { unlabelled_have_changed },
  )

  proposals.close(edit db, tx, id, saved, :adopted, note)
  alert = db.alert_of(saved.terms.alert_id)
  db.alerts.put(saved.terms.alert_id, Alert { ..alert, threshold: saved.terms.to })
}

// Rejecting leaves the threshold alone, so it's safe whatever has been logged since.
export mutation reject(user: User, edit db: State, edit tx: Tx, id: Text, note: Note) {
  claim succeeds
    == (user.role >= Role.lead.rank()
      and (old db).proposals.row(id) is some(proposal)
      and proposal.closing is none)
  claim if succeeds {
    db.proposals.row(id)?.closing?.verdict == :rejected
      and db.proposals.differs_only_at((old db).proposals, id)
  }

  saved = access.proposal_to_decide(db, user, id)
  proposals.check_is_open(db, saved)
  proposals.close(edit db, tx, id, saved, :rejected, note)
}
