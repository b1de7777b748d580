// The rules run after every change, whichever mutation made it. If one is broken, nothing is saved.
// Each `proved require` has `stet prove` show that no mutation ever gets that far.
part of state

pub State is saved_state.Stored {
  keeps_members = true
  keeps_jobs = true
  staff_role = Role.clerk.rank()  // The lowest rank for an export that takes `Staff`.

  fn rules(before: State, after: State, edit tx: saved_state.Tx) {
    // A new table won't compile until it's listed here.
    State { names, schools, distances, rates, homes, days } = after
    is_clerk = tx.role >= Role.clerk.rank()

    only_own_name = names.all_changes(before.names, (id, _, _) => id == tx.user_id)
    tx.guard_rule("only a clerk can set someone else's name", only_own_name or is_clerk)

    by_clerk = schools.all_changes(
      before.schools,
      (_, _, school) => is_clerk and school is not none,
    )
      and distances.all_changes(before.distances, (_, _, _) => is_clerk)
      and rates.all_changes(before.rates, (_, _, _) => is_clerk)
    kept_by_clerk = tx.keeps_rule(
      "only a clerk keeps the chart and the rates, and no school is deleted",
      by_clerk,
    )
    proved require kept_by_clerk

    only_own_home = homes.all_changes(before.homes, (traveler_id, _, home) => {
      traveler_id == tx.user_id and (home is none or home?.owner == tx.user_id)
    })

    kept_own_home = tx.keeps_rule("only I can change my distances from home", only_own_home)
    proved require kept_own_home

    only_own_days = days.all_changes(before.days, (key, _, _) => key.0 == tx.user_id)
    kept_own_days = tx.keeps_rule("only I can change my days", only_own_days)
    proved require kept_own_days
  }
}
