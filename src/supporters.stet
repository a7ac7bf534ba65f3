// What supporters see. The totals come only from finished payouts, so watching them can't reveal an
// appointment.
import fields
import time { Date, YearMonth }
import server/backend { User }
import ../share/money { Money, Rate }
import ./access
import ./state { Payout, State }

// `given` is what joined the fund between the payout before and this one, net of any corrections.
pub data MonthTotals {
  month: YearMonth,
  minutes_logged: Int,
  minutes_covered: Int,
  minutes_carried: Int,
  given: Money,
  paid: Money,
  left: Money,
}

pub MonthTotals is fields.Fields

// Gives the newest first.
export query monthly_totals(user: User, db: State) -> List<MonthTotals> {
  totals_for(access.payouts(db, user)).reversed()
}

fn totals_for(payouts: [(YearMonth, Payout)]) -> List<MonthTotals> {
  var months = List<MonthTotals>()
  for (month, payout) in payouts {
    left_before = months.last()?.left else 0
    months.push(MonthTotals {
      month,
      minutes_logged: payout.minutes_logged,
      minutes_covered: payout.minutes_covered,
      minutes_carried: payout.minutes_carried,
      given: payout.fund - left_before,
      paid: payout.amount,
      left: payout.fund - payout.amount,
    })
  }

  months
}

// These are numbered for each giver, since gaps in the saved ids would count other people's gifts.
pub data OwnGift { number: Int, day: Date, amount: Money }
pub OwnGift is fields.Fields

pub data Giving { gifts: List<OwnGift>, rate: Rate? }

export query my_gifts(user: User, db: State) -> Giving {
  var gifts = List<OwnGift>()
  for number, gift in access.own_gifts(db, user) {
    gifts.push(OwnGift { number, day: gift.day, amount: gift.amount })
  }

  Giving { gifts, rate: db.terms?.rate }
}
