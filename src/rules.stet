// The rules about saved data. They run after every change, whichever mutation made it, and if one
// is broken, nothing is saved. Each `proved require` has `stet prove` show that no mutation breaks
// it.
import server/saved_state { Tx }
import ./roles { Role }
import ./state { State }

fn is_lead(tx: Tx) -> Bool { tx.role >= Role.lead.rank() }

pub fn for_names(before: State, after: State, edit tx: Tx) {
  only_own_name = after.names.all_changes(before.names, (id, _, _) => id == tx.user_id)
  tx.guard_rule("only a lead can set someone else's name", only_own_name or is_lead(tx))
}

pub fn for_alerts(before: State, after: State, edit tx: Tx) {
  is_in_charge = after.alerts.all_changes(before.alerts, (_, old_alert, new_alert) => {
    previous = old_alert else return new_alert?.owner_id == tx.user_id
    previous.owner_id == tx.user_id or is_lead(tx)
  })

  kept_owners = tx.keeps_rule("only its owner or a lead changes an alert", is_in_charge)
  proved require kept_owners
}
