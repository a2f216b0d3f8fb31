// The rules that every change has to pass, each under its name. rules.stet says what each one
// means.
part of state

pub State is saved_state.Stored {
  keeps_members = true
  keeps_jobs = true
  staff_role = Role.lead.rank()  // The lowest rank for an export that takes `Staff`.

  // This runs after every change, whichever mutation made it. If a rule is broken, nothing is
  // saved. Each `proved require` has `stet prove` show that no mutation breaks that rule.
  fn rules(before: State, after: State, edit tx: saved_state.Tx) {
    // A new table won't compile until it's listed here. Give it rules too.
    State {
      names: _,
      alerts: _,
      alarms: _,
      traces: _,
      imports: _,
      matched_times: _,
      proposals: _,
    } = after

    kept_names = tx.keeps_rule(
      "only a lead can set someone else's name",
      rules.names_are_own(before, after, tx),
    )
    proved require kept_names

    kept_apart = tx.keeps_rule(
      "nobody is given a name that reads like someone else's",
      rules.names_are_distinct(before, after, tx),
    )
    proved require kept_apart

    kept_owners = tx.keeps_rule(
      "only its owner or a lead changes an alert",
      rules.alerts_are_managed(before, after, tx),
    )
    proved require kept_owners

    kept_alerts = tx.keeps_rule("an alert is never removed", rules.alerts_are_kept(before, after))
    proved require kept_alerts

    kept_origins =
      tx.keeps_rule("an alert remembers how it began", rules.origins_are_kept(before, after))
    proved require kept_origins

    kept_units = tx.keeps_rule(
      "an alert's unit doesn't change while a proposal is open",
      rules.units_wait(before, after),
    )
    proved require kept_units

    kept_in_use = tx.keeps_rule(
      "an alert isn't retired while a proposal is open",
      rules.retirements_wait(before, after),
    )
    proved require kept_in_use

    kept_retirement = tx.keeps_rule(
      "only an alert that's in use takes alarms and proposals",
      rules.additions_have_alerts(before, after),
    )
    proved require kept_retirement

    kept_loggers = tx.keeps_rule(
      "only the person who logs an alarm changes it",
      rules.alarms_are_own(before, after, tx),
    )
    proved require kept_loggers

    kept_homes =
      tx.keeps_rule("an alarm stays with its alert", rules.alarms_stay_put(before, after))
    proved require kept_homes

    kept_sources = tx.keeps_rule("an imported alarm says so", rules.sources_are_kept(before, after))
    proved require kept_sources

    kept_imported_times = tx.keeps_rule(
      "an alarm remembers the time that it was imported with",
      rules.imported_times_are_kept(before, after),
    )
    proved require kept_imported_times

    kept_matched_times = tx.keeps_rule(
      "a matched time is one that its imported alarm had, and is never forgotten",
      rules.matched_times_are_true(before, after),
    )
    proved require kept_matched_times

    kept_labels = tx.keeps_rule(
      "only an import makes an unlabelled alarm, and nobody corrects it",
      rules.unlabelled_alarms_wait(before, after),
    )
    proved require kept_labels

    kept_importers =
      tx.keeps_rule("an import is its importer's own", rules.imports_are_own(before, after, tx))
    proved require kept_importers

    kept_possible = tx.keeps_rule(
      "an alarm has a reading and a time that it could have fired at",
      rules.alarms_are_possible(before, after, tx),
    )
    proved require kept_possible

    kept_limit =
      tx.keeps_rule("an alert takes at most 10,000 alarms", rules.alarms_fit(before, after))
    proved require kept_limit

    kept_marks = tx.keeps_rule("a relabelled alarm says so", rules.relabelling_shows(before, after))
    proved require kept_marks

    kept_problems = tx.keeps_rule(
      "a real problem that's changed or deleted leaves a trace",
      rules.real_problems_leave_traces(before, after, tx),
    )
    proved require kept_problems

    kept_traces =
      tx.keeps_rule("a trace only gains what its alarm said", rules.traces_are_true(before, after))
    proved require kept_traces

    kept_proposers = tx.keeps_rule(
      "only an alert's owner proposes, and only to raise its threshold",
      rules.proposals_are_owners(before, after, tx),
    )
    proved require kept_proposers

    kept_first_lists = tx.keeps_rule(
      "a proposal opens with a true list of missed problems",
      rules.proposals_have_true_replays(before, after),
    )
    proved require kept_first_lists

    kept_history = tx.keeps_rule(
      "a proposal changes only by being closed",
      rules.proposals_are_kept(before, after),
    )
    proved require kept_history

    kept_closers = tx.keeps_rule(
      "only a lead decides a proposal, and only the owner withdraws it",
      rules.closings_are_allowed(before, after, tx),
    )
    proved require kept_closers

    kept_evidence = tx.keeps_rule(
      "a proposal closes with a true replay",
      rules.closings_have_true_replays(before, after),
    )
    proved require kept_evidence

    kept_played_down = tx.keeps_rule(
      "a proposal closes with a true list of played-down problems",
      rules.closings_keep_the_played_down(before, after),
    )
    proved require kept_played_down

    kept_headings = tx.keeps_rule(
      "a proposal closes with its alert's name and unit",
      rules.closings_have_true_headings(before, after),
    )
    proved require kept_headings

    kept_thresholds = tx.keeps_rule(
      "a threshold changes exactly when a proposal is adopted",
      rules.thresholds_follow_adoptions(before, after)
        and rules.adoptions_take_effect(before, after),
    )
    proved require kept_thresholds

    // The rules above are about rows. This is what they're for, as a reader sees it.
    if not tx.skips_proof {
      proved require rules.proposals_read_the_same(before, after)
      proved require rules.missed_problems_are_remembered(before, after)
      proved require rules.labelled_alarms_are_left_alone(before, after, tx.user_id)
    }
  }
}
