// The rules about saved data. They run after every change, whichever mutation or job made it, and
// if one is broken, nothing is saved. A `keeps_rule` is also proved for every such change.
part of state

pub State is saved_state.Stored {
  keeps_members = true
  keeps_jobs = true
  staff_role = Role.owner.rank()  // The lowest rank for an export that takes `Staff`.

  fn rules(before: State, after: State, edit tx: Tx) {
    // A new table won't compile until it's listed here.
    State { names, terms, balance: _, gifts, entries } = after
    is_owner = tx.role >= Role.owner.rank()

    only_own_name = names.all_changes(before.names, (member_id, _, _) => member_id == tx.user_id)
    tx.guard_rule("only the owner sets someone else's name", only_own_name or is_owner)

    kept_terms = tx.keeps_rule("only the owner sets the terms", is_owner or terms == before.terms)
    proved require kept_terms

    same_gifts = gifts.all_changes(before.gifts, (_, _, _) => false)
    kept_gifts = tx.keeps_rule("only the owner records gifts", is_owner or same_gifts)
    proved require kept_gifts

    only_own = entries.all_changes(before.entries, (_, old_entry, new_entry) => {
      is_own_change(tx, old_entry, new_entry) or (is_owner and is_same_work(old_entry, new_entry))
    })

    kept_own = tx.keeps_rule("only its stylist logs, corrects or deletes an entry", only_own)
    proved require kept_own

    in_time = entries.all_new_values(
      before.entries,
      entry => inside(entry)?.day,
      given => given is some(day) and is_in_time(day, local_date(terms, tx.now)),
    )
    kept_in_time = tx.keeps_rule("no entry is dated ahead, or back past a payday", in_time)
    proved require kept_in_time
  }

  // A release also tests these on the rows that it starts with.
  fn invariants(before: State, after: State, edit checks: saved_state.Checks) {
    checks.guard_rule("the fund is never below zero", after.balance >= 0)

    given = after.gifts.total_change(before.gifts, cents_given)
    growth = i128(after.balance.units) - i128(before.balance.units)
    kept_books = checks.keeps_rule("the fund is every gift less every payout", growth == given)
    proved require kept_books
  }
}

// An entry is none before it's added, and after it's deleted.
fn is_own_change(tx: Tx, old_entry: Private<Entry>?, new_entry: Private<Entry>?) -> Bool {
  tx.role >= Role.stylist.rank()
    and (old_entry is none or old_entry?.owner == tx.user_id)
    and (new_entry is none or new_entry?.owner == tx.user_id)
}

// Whether the two differ at most in being set aside.
fn is_same_work(old_entry: Private<Entry>?, new_entry: Private<Entry>?) -> Bool {
  (some(first), some(second)) = (old_entry, new_entry) else return false
  (some(was), some(now)) = (inside(first), inside(second)) else return false
  first.owner == second.owner and now == Entry { ..was, is_set_aside: now.is_set_aside }
}

fn cents_given(gift: Private<Gift>) -> Int { inside(gift)?.amount.units else 0 }

// The rules read everyone's rows, and show them to nobody. This is never none, but a proof can't
// follow a total through a function that might panic.
fn inside<T>(stored: Private<T>) -> read T? {
  from stored

  stored.read(private_rows.read_as(stored.owner))
}
