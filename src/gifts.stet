// The gifts that fill the fund. The owner records them.
import calls { Edit, Seen }
import fields
import time { Date }
import server/backend { Staff, Tx }
import server/private_rows { Private }
import ../share/giver { Giver }
import ../share/money { GiftAmount, Money }
import ./access
import ./state { State }

pub data Details { giver: Giver, amount: GiftAmount, day: Date }
pub Details is fields.Fields

pub data Gift { key id: Text, details: Details }
pub Gift is fields.Fields

pub data GiftBook { gifts: List<Gift>, balance: Money }

fn details_of(staff: Staff, db: State, stored: Private<state.Gift>) -> Details {
  state.Gift { giver, amount, day } = access.as_owner(staff, stored)
  account_id = if db.names.has(stored.owner) { some(stored.owner) } else { none }
  Details { giver: Giver(giver, account_id), amount, day }
}

export query list(staff: Staff, db: State) -> GiftBook {
  newest_first = db.gifts.all().reversed()
  gifts =
    newest_first.map(row => Gift { id: row.key(), details: details_of(staff, db, row.value()) })
  GiftBook { gifts, balance: db.balance }
}

export mutation record(_: Staff, edit db: State, edit tx: Tx, details: Details) {
  gift = checked_gift(db, tx, details)
  db.gifts.insert(tx.new_id(), gift)
  db.balance += details.amount
}

export mutation correct(
  staff: Staff,
  edit db: State,
  edit tx: Tx,
  id: Text,
  change: Edit<Details>,
) -> Details {
  saved = find(staff, db, id)
  details = change.over(saved)
  gift = checked_gift(db, tx, details)
  adjust_balance(edit db, details.amount - saved.amount)
  db.gifts.put(id, gift)
  details
}

export mutation delete(staff: Staff, edit db: State, seen: Seen<Gift>) {
  id = seen.value.id
  details = find(staff, db, id)
  seen.check_unchanged(Gift { id, details })
  adjust_balance(edit db, -details.amount)
  db.gifts.remove(id)
}

fn find(staff: Staff, db: State, id: Str) -> Details {
  details_of(staff, db, db.gifts.get(id) else fail calls.not_found("That gift has been deleted."))
}

fn checked_gift(db: State, tx: Tx, details: Details) -> Private<state.Gift> {
  Details { giver, amount, day } = details
  name = state.UserName.of(giver.name())
    else fail calls.invalid("Enter a name of up to 100 characters.", field: "giver")

  if day > db.today(tx.now) {
    fail calls.invalid("That day hasn't come yet. Record a gift once it has arrived.", field: "day")
  }

  if giver.account_id() is some(id) and not db.names.has(id) {
    fail calls.invalid("That account no longer exists. Type the name again.", field: "giver")
  }

  Private(giver.account_id() else "", state.Gift { giver: name, amount, day })
}

fn adjust_balance(edit db: State, difference: Money) {
  if db.balance + difference < 0 {
    fail calls.invalid(
      "That would take back money that has been paid out. Only ${db.balance} is left in the fund."
    )
  }

  db.balance += difference
}
