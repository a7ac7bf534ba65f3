// Plays generated histories on the real server, and compares what everyone is shown with a ledger
// that's kept by hand. The ledger follows NOTES.md, and shares no code with the server.
import calls { Seen }
import time { Date, YearMonth }
import server/scenarios { kill, start, wait }
import ../share/extra_time { Minutes }
import ../share/money { Money }
import ../share/payslip { Tally }
import ./approvals
import ./entries
import ./estimates
import ./gifts
import ./main { play }
import ./payslips
import ./requests { Request }
import ./review
import ./salon {
  approve_now, ask_for, change_entry, give, log_minutes, next_sheet, open_fund, paying, refreshed,
  set_rate, signed_in, skip_to, stylist, supporter, undoing_newest,
}
import ./strikes
import ./supporters

with scenarios

type Stylist = ann | bo | cy
type Fate = kept | set_aside | corrected | deleted
data Haircut { by: Stylist, minutes: Minutes, fate: Fate? }  // With none it's kept, as most are.
type Haircuts = List<Haircut> where it.size <= 5
type RateCents = Int where 1 <= it <= 1000
type GiftCents = Int where 0 <= it <= 30_000
type Payment = early | on_payday | after_outage

type Choice = Int where 0 <= it <= 3

// One that's undone is approved next month.
type Verdict = approved | declined | withdrawn | undone
data Late { by: Stylist, months_back: Choice, minutes: Minutes, verdict: Verdict? }
data Mistake { pick: Choice, minutes: Minutes?, is_undone: Bool }  // With none, all are struck.
type Fix = late(Late) | strike(Mistake)
type Fixes = List<Fix> where it.size <= 4

// The fixes, the gift and the rate come after the month has ended, and before it's paid.
data Month {
  haircuts: Haircuts,
  gift: GiftCents,
  rate: RateCents,
  payment: Payment,
  fixes: Fixes = [],
}

// `held` is what counts toward the 480 minutes. `late` and `struck` are since the last payout.
data Debt {
  stylist: Stylist,
  month: YearMonth,
  rate: Int? = none,
  minutes: Int,
  held: Int,
  late: Int = 0,
  struck: Int = 0,
}

data Ledger {
  has_begun: Bool = false,
  cents: Int = 0,
  newly_given: Int = 0,
  debts: List<List<Debt>> = [],                 // a list for each month, oldest first
  waiting: List<(Request, Int, Stylist)> = [],  // each with its month's place in `debts`
  pay: List<(Stylist, Text)> = [],
  estimates: List<(Stylist, Text)> = [],  // what was owed just before the last payout
  totals: List<Text> = [],
}

fn Ledger.close(edit self, month: YearMonth, events: Month) {
  @cents += events.gift
  @newly_given += events.gift
  var saved = List<Haircut>()
  for haircut in events.haircuts {
    if fits(haircut, saved) and haircut.fate != :deleted { saved.push(haircut) }
  }

  if not saved.is_empty() { @has_begun = true }
  if not @has_begun { return }

  counted = saved.filter(it => (it.fate else :kept) == :kept)
  @debts.push(Stylist.all.map(who => Debt {
    stylist: who,
    month,
    minutes: counted.filter(it => it.by == who).sum(it => Int(it.minutes)),
    held: saved.filter(it => it.by == who).sum(it => Int(it.minutes)),
  }))

  @estimates.clear()
  var left = @cents
  var covered = 0
  var carried = 0
  var spent = 0
  var logged = counted.sum(it => Int(it.minutes))
  for edit debts in @debts {
    for edit debt in debts { debt.minutes += debt.late - debt.struck }
    rate = debts[0].rate else events.rate
    cost = debts.sum(it => rate * it.minutes)
    for edit debt in debts {
      if cost > 0 { debt.rate = rate }
      if debt.minutes == 0 and debt.struck == 0 { continue }
      paid = if cost <= left { debt.minutes } else { debt.minutes * left / cost }
      line = "{month}: {paid} of {debt.minutes} from {debt.month} for {paid * rate}"
      @pay.push((debt.stylist, "{line}, +{debt.late} -{debt.struck}"))
      owed = "{debt.minutes} from {debt.month} at {rate} for {debt.minutes * rate}"
      @estimates.push((debt.stylist, "{owed}, +{debt.late} -{debt.struck}"))
      logged += debt.late - debt.struck
      debt = Debt { ..debt, minutes: debt.minutes - paid, late: 0, struck: 0 }
      covered += paid
      carried += debt.minutes
      spent += paid * rate
    }

    left = max(left - cost, 0)
  }

  @cents -= spent
  @totals.push("{month}: {logged} {covered} {carried}, {@newly_given} {spent} {@cents}")
  @newly_given = 0
}

// A month's haircuts are all on one day.
fn fits(haircut: Haircut, saved: [Haircut]) -> Bool {
  saved.filter(it => it.by == haircut.by).sum(it => Int(it.minutes)) + haircut.minutes <= 480
}

fn log_haircut(haircut: Haircut, on: Date) {
  client = signed_in(haircut.by.name)
  log_minutes(client, haircut.minutes, on) catch e {
    expect e.message.starts_with("A day can hold 480 minutes")
    return
  }

  entry = copy client.send(Server.entries.mine()).entries[0].entry
  match haircut.fate else :kept {
    :kept => {}
    :set_aside => signed_in("owner").send(Server.review.set_aside(Seen.of(entry), true))
    :corrected => {
      signed_in("owner").send(Server.review.set_aside(Seen.of(entry), true))
      change_entry(client, entry, entries.Details { ..entry.details, reason: :other })
    }
    :deleted => client.send(Server.entries.delete(Seen.of(entry)))
  }

  wait(1m)
}

fn Ledger.fix(edit self, fixes: [Fix]) {
  for (request, at, who) in replace(edit @waiting, []) {
    approve_now(refreshed(signed_in("owner"), request))
    @debts[at][Int(who)].late += request.details.minutes
  }

  for fix in fixes {
    match fix {
      :late(late) => @ask(late)
      :strike(mistake) => @strike(mistake)
    }
  }
}

fn Ledger.ask(edit self, late: Late) {
  if @debts.is_empty() { return }
  months_back = late.months_back % @debts.size
  at = @debts.size - 1 - months_back
  edit debt = @debts[at][Int(late.by)]
  is_allowed = months_back < 3 and debt.held + late.minutes <= 480
  (owner, client) = (signed_in("owner"), signed_in(late.by.name))
  request = ask_for(client, late.minutes, debt.month.first_day()) catch e {
    expect e.kind is :invalid and not is_allowed
    return
  }

  expect is_allowed
  match late.verdict else :approved {
    :declined => owner.send(Server.approvals.decline(Seen.of(request)))
    :withdrawn => client.send(Server.requests.withdraw(Seen.of(request)))
    :approved => {
      approve_now(request)
      debt.held += late.minutes
      debt.late += late.minutes
    }
    :undone => {
      approve_now(request)
      owner.send(Server.approvals.undo(Seen.of(refreshed(owner, request))))
      debt.held += late.minutes
      @waiting.push((request, at, late.by))
    }
  }
}

fn Ledger.strike(edit self, mistake: Mistake) {
  owner = signed_in("owner")
  rows = owner.send(Server.strikes.carried()).sorted_by(it => (it.carried.month, it.stylist[..]))
  unpaid = @debts.flat_map(it => it).filter(it => it.minutes > 0)
  expect rows.map(it => (it.stylist, it.carried.month, it.carried.minutes, it.carried.struck))
    == unpaid.map(it => (Text(it.stylist.name), it.month, it.minutes, it.struck))
  if unpaid.is_empty() { return }

  picked = mistake.pick % unpaid.size
  Debt { stylist: who, month, minutes: carried, struck, .. } = unpaid[picked]
  minutes: Int = mistake.minutes.map(it => Int(it)) else carried - struck
  is_allowed = 1 <= minutes <= carried - struck
  owner.send(Server.strikes.strike(Seen.of(rows[picked].carried), minutes, :other)) catch e {
    expect not is_allowed and e.message.ends_with(" {carried - struck} can be struck.")
    return
  }

  expect is_allowed
  if mistake.is_undone {
    owner.send(undoing_newest(owner))
  } else {
    @debts[@debts[0][0].month.months_until(month)][Int(who)].struck += minutes
  }
}

// This doesn't use the ledger's figures, but adds up what the stylists and the owner are shown.
fn expect_every_minute_accounted_for(paid_months: [YearMonth]) {
  forecast = next_sheet(signed_in("owner")).slips
  for who in Stylist.all {
    client = signed_in(who.name)
    counted = client.send(Server.entries.mine()).entries.filter(it => not it.entry.is_set_aside)
    approved = client.send(Server.requests.mine()).filter(it => it.payout is not none)
    added = counted.map(it => it.entry.details) + approved.map(it => it.details)
    struck = client.send(Server.strikes.mine())
    paid = client.send(Server.payslips.mine()).flat_map(it => it.lines)
    owed = forecast.filter(it => it.name == who.name).flat_map(it => it.lines)
    expect owed.all(it => it.tally.owed >= 0)
    for month in paid_months {
      expect added.filter(it => it.day.year_month() == month).sum(it => Int(it.minutes))
          - struck.filter(it => it.month == month).sum(it => it.minutes)
        == paid.filter(it => it.month == month).sum(it => it.tally.paid)
          + owed.filter(it => it.month == month).sum(it => it.tally.owed)
    }
  }
}

// The ledger has closed this month, and the server is about to pay it.
fn expect_estimates(ledger: Ledger, month: YearMonth, this_month: YearMonth) {
  for who in Stylist.all {
    estimate = signed_in(who.name).send(Server.estimates.mine())
    tally = estimate.tally else panic("the fund is open")
    expect tally.paid == estimate.lines.sum(it => it.tally.paid)
    expect tally.amount == estimate.lines.sum(it => it.tally.amount)

    has_waited = ledger.debts.size > 1 or (ledger.has_begun and ledger.debts[0][Int(who)].held > 0)
    if not has_waited {
      expect estimate.month == this_month and estimate.lines.all(it => it.month == this_month)
      continue
    }

    lines = estimate.lines.map(it => {
      Tally { late, struck, paid, amount, .. } = it.tally
      "{paid} from {it.month} at {it.rate.units} for {amount.units}, +{late} -{struck}"
    })

    expect estimate.month == month
    expect lines == ledger.estimates.filter(it => it.0 == who).map(it => it.1)
  }
}

fn expect_to_match(ledger: Ledger) {
  for who in Stylist.all {
    slips = signed_in(who.name).send(Server.payslips.mine()).reversed()
    lines = slips.flat_map(slip => slip.lines.map(it => {
      Tally { owed, late, struck, paid, amount, .. } = it.tally
      "{slip.month}: {paid} of {owed} from {it.month} for {amount.units}, +{late} -{struck}"
    }))

    expect lines == ledger.pay.filter(it => it.0 == who).map(it => it.1)
  }

  totals = signed_in("sam").send(Server.supporters.monthly_totals()).reversed().map(it => {
    minutes = "{it.minutes_logged} {it.minutes_covered} {it.minutes_carried}"
    "{it.month}: {minutes}, {it.given.units} {it.paid.units} {it.left.units}"
  })

  expect totals == ledger.totals
  expect signed_in("owner").send(Server.gifts.list()).balance.units == ledger.cents
}

// A history begins in November, so that it crosses into a new year.
fn nth_month(number: Int) -> YearMonth {
  YearMonth { year: 2027, month: 11 }.plus_months(number) else panic("a history is short")
}

fn play_history(history: [Month]) {
  play(() => {
    _ = (open_fund(1), supporter("sam"), Stylist.all.map(it => stylist(it.name)))
    var ledger = Ledger {}
    for number in 0..=history.size {
      // These are logged while last month is still waiting, and mustn't be paid with it.
      first_day = nth_month(number).first_day()
      skip_to(first_day)
      if history.get(number) is some(events) {
        for haircut in events.haircuts { log_haircut(haircut, first_day) }
      }

      if number == 0 { continue }
      ended = history[number - 1]
      set_rate(Money.units(ended.rate))
      if ended.gift > 0 { give(signed_in("owner"), Money.units(ended.gift)) }
      ledger.fix(ended.fixes)
      expect_every_minute_accounted_for(ledger.debts.map(it => it[0].month))
      ledger.close(nth_month(number - 1), ended)
      expect_estimates(ledger, nth_month(number - 1), nth_month(number))
      match ended.payment {
        :early => if ledger.has_begun { signed_in("owner").send(paying(signed_in("owner"))) }
        :on_payday => skip_to(first_day.with_day(5))
        :after_outage => {
          kill()
          skip_to(first_day.with_day(12))
          start([])
          wait(1h)
        }
      }

      expect_to_match(ledger)
    }

    expect_every_minute_accounted_for(ledger.debts.map(it => it[0].month))
  })
}

test "every month that's due is paid, just as a ledger kept by hand would" (history: [Month; 5]) {
  set_time_limit(5m)
  play_history(history)
}

test "three months wait at three rates, and are then paid off in turn" {
  tie = [Stylist.ann, :bo, :cy].map(by => Haircut { by, minutes: 10, fate: none })
  play_history([
    Month { haircuts: tie, gift: 2000, rate: 100, payment: :on_payday },
    Month { haircuts: tie, gift: 0, rate: 1000, payment: :after_outage },
    Month { haircuts: tie, gift: 0, rate: 1, payment: :early },
    Month { haircuts: [], gift: 16_000, rate: 50, payment: :on_payday },
    Month { haircuts: [], gift: 15_029, rate: 50, payment: :on_payday },
    Month { haircuts: [], gift: 1, rate: 50, payment: :early },
  ])
}

test "minutes that don't fit in a day aren't paid" {
  haircuts =
    [Fate.deleted, :corrected, :kept, :kept].map(fate => Haircut { by: :ann, minutes: 200, fate })
  play_history([Month { haircuts, gift: 30_000, rate: 10, payment: :on_payday }])
}

test "late minutes go ahead of newer ones that are already waiting, and can be struck in turn" {
  (anns, bos) =
    (Haircut { by: :ann, minutes: 90, fate: none }, Haircut { by: :bo, minutes: 70, fate: none })
  late = Late { by: :cy, months_back: 2, minutes: 240, verdict: none }
  in_empty_month = Late { ..late, months_back: 1, verdict: :undone }
  all = Mistake { pick: 0, minutes: none, is_undone: false }
  quiet = Month { haircuts: [], gift: 0, rate: 300, payment: :on_payday }
  play_history([
    Month { ..quiet, haircuts: [anns], gift: 9000, rate: 100 },
    quiet,
    Month { ..quiet, haircuts: [anns, bos], gift: 1000, rate: 200 },
    Month {
      ..quiet,
      gift: 5000,
      fixes: [:late(late), :late(late), :late(late), :late(in_empty_month)],
    },
    Month {
      ..quiet,
      gift: 700,
      rate: 7,
      fixes: [:strike(all), :strike(all), :late(Late { ..late, months_back: 3 })],
    },
    Month { ..quiet, gift: 30_000, fixes: [:strike(Mistake { ..all, minutes: 9 })] },
  ])
}
