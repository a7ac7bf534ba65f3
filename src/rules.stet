// The rules about saved data. They run after every change, whichever mutation or job made it, and
// if one is broken, nothing is saved. A `keeps_rule` is also proved for every such change.
part of state

pub State is saved_state.Stored {
  keeps_members = true
  keeps_jobs = true
  staff_role = Role.owner.rank()  // The lowest rank for an export that takes `Staff`.

  fn rules(before: State, after: State, edit tx: Tx) {
    // A new table won't compile until it's listed here.
    State { names, terms, balance: _, gifts } = after
    is_owner = tx.role >= Role.owner.rank()

    only_own_name = names.all_changes(before.names, (member_id, _, _) => member_id == tx.user_id)
    tx.guard_rule("only the owner sets someone else's name", only_own_name or is_owner)

    kept_terms = tx.keeps_rule("only the owner sets the terms", is_owner or terms == before.terms)
    proved require kept_terms

    same_gifts = gifts.all_changes(before.gifts, (_, _, _) => false)
    kept_gifts = tx.keeps_rule("only the owner records gifts", is_owner or same_gifts)
    proved require kept_gifts
  }

  // A release also tests these on the rows that it starts with.
  fn invariants(before: State, after: State, edit checks: saved_state.Checks) {
    checks.guard_rule("the fund is never below zero", after.balance >= 0)

    given = after.gifts.total_change(before.gifts, cents_given)
    growth = i128(after.balance.units) - i128(before.balance.units)
    kept_books = checks.keeps_rule("the fund is every gift less every payout", growth == given)
    proved require kept_books
  }
}

fn cents_given(gift: Private<Gift>) -> Int { inside(gift)?.amount.units else 0 }

// The rules read everyone's rows, and show them to nobody. This is never none, but a proof can't
// follow a total through a function that might panic.
fn inside<T>(stored: Private<T>) -> read T? {
  from stored

  stored.read(private_rows.read_as(stored.owner))
}
