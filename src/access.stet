// Who may do what. Queries and mutations get their rows from these functions, and don't test the
// user themselves. Everyone who is signed in may read every row, apart from others' imports.
import calls
import server/backend { User }
import ./roles { Role }
import ./state { Alarm, Alert, Import, Proposal, State }

pub fn is_lead(user: User) -> Bool { user.role >= Role.lead.rank() }

// ## Alerts

pub fn alert(db: State, id: Str) -> Alert {
  db.alerts.get(id) else fail calls.not_found("There's no such alert.")
}

pub fn may_manage(user: User, saved: Alert) -> Bool { saved.owner_id == user.id or is_lead(user) }

pub fn alert_to_manage(db: State, user: User, id: Str) -> Alert {
  saved = alert(db, id)
  if not may_manage(user, saved) {
    fail calls.forbidden("Only an alert's owner or a lead can change it.")
  }

  saved
}

pub fn may_propose(user: User, saved: Alert) -> Bool { saved.owner_id == user.id }

pub fn alert_to_tune(db: State, user: User, id: Str) -> Alert {
  saved = alert(db, id)
  if not may_propose(user, saved) {
    fail calls.forbidden("Only an alert's owner can make or withdraw a proposal for it.")
  }

  saved
}

// ## Alarms

// An alarm has no logger until it has a label.
pub fn is_logger(user_id: Str, saved: Alarm) -> Bool {
  saved.logger_id == user_id and saved.report.label is not :unlabelled
}

pub fn may_change_alarm(user: User, saved: Alarm) -> Bool { is_logger(user.id, saved) }

pub fn may_delete_alarm(user: User, saved: Alarm) -> Bool { saved.logger_id == user.id }

pub fn alarm(db: State, id: Str) -> Alarm {
  db.alarms.get(id) else fail calls.not_found("There's no such alarm. It may have been deleted.")
}

pub fn own_alarm(db: State, user: User, id: Str) -> Alarm {
  claim succeeds
    == (db.alarms.row(id) is some(found)
      and found.logger_id == user.id
      and found.report.label is not :unlabelled)

  saved = alarm(db, id)
  if saved.report.label is :unlabelled {
    fail calls.forbidden("An alarm can't be changed until it has a label.")
  }

  if not may_change_alarm(user, saved) {
    fail calls.forbidden("Only the person who logged an alarm can change it.")
  }

  saved
}

// Anyone may give an alarm its first label.
pub fn alarm_to_label(db: State, id: Str) -> Alarm {
  saved = alarm(db, id)
  if saved.report.label is not :unlabelled {
    logger = db.name_of(saved.logger_id)
    fail calls.invalid("{logger} has already labelled that alarm, so your label wasn't saved.")
      .with_code("labelled")
  }

  saved
}

pub fn alarm_to_delete(db: State, user: User, id: Str) -> Alarm {
  claim succeeds == (db.alarms.row(id)?.logger_id == user.id)

  saved = alarm(db, id)
  if may_delete_alarm(user, saved) { return saved }
  fail calls.forbidden(
    if saved.report.label is :unlabelled {
      "Only the person who imported an unlabelled alarm can delete it."
    } else {
      "Only the person who logged an alarm can change it."
    }
  )
}

// ## Imports

pub fn own_imports(db: State, user: User) -> List<(Text, Import)> {
  claim every row in result { row.1.importer_id == user.id }

  db.imports.all_with_key(it => it.importer, user.id).to_list()
}

pub fn own_import(db: State, user: User, id: Str) -> Import {
  saved = db.imports.get(id)
  if saved is some(found) and found.importer_id == user.id { return found }
  fail calls.not_found("You have no such import.")
}

// ## Proposals

pub fn proposal(db: State, id: Str) -> Proposal {
  db.proposals.get(id) else fail calls.not_found("There's no such proposal.")
}

pub fn proposal_to_decide(db: State, user: User, id: Str) -> Proposal {
  if not is_lead(user) {
    fail calls.forbidden("Only a lead can adopt or reject a proposal.")
  }

  proposal(db, id)
}
