// The rules about saved data. They run after every change, whichever mutation or job made it, and
// if one is broken, nothing is saved. A `keeps_rule` is also proved for every such change.
part of state

pub State is saved_state.Stored {
  keeps_members = true
  keeps_jobs = true
  staff_role = Role.owner.rank()  // The lowest rank for an export that takes `Staff`.

  fn rules(before: State, after: State, edit tx: Tx) {
    // A new table won't compile until it's listed here.
    State { names, terms } = after
    is_owner = tx.role >= Role.owner.rank()

    only_own_name = names.all_changes(before.names, (member_id, _, _) => member_id == tx.user_id)
    tx.guard_rule("only the owner sets someone else's name", only_own_name or is_owner)

    kept_terms = tx.keeps_rule("only the owner sets the terms", is_owner or terms == before.terms)
    proved require kept_terms
  }
}
