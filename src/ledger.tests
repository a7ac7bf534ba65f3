// Plays generated histories on the real server, and compares what everyone is shown with a ledger
// that's kept by hand. The ledger follows NOTES.md, and shares no code with the server.
import calls { Seen }
import time { Date, YearMonth }
import server/scenarios { kill, start, wait }
import ../share/extra_time { Minutes }
import ../share/money { Money }
import ./account { joined, signed_in }
import ./main { play }
import ./payouts { paying }
import ./salon { give, log_minutes, open_fund, set_rate, skip_to, stylist }
import ./entries
import ./review
import ./payslips
import ./supporters
import ./gifts

with scenarios

type Stylist = ann | bo | cy
type Fate = kept | set_aside | corrected | deleted
data Haircut { by: Stylist, minutes: Minutes, fate: Fate? }  // With none it's kept, as most are.
type Haircuts = List<Haircut> where it.size <= 5
type RateCents = Int where 1 <= it <= 1000
type GiftCents = Int where 0 <= it <= 30_000
type Payment = early | on_payday | after_outage

// The gift and the rate come after the month has ended, and before it's paid.
data Month { haircuts: Haircuts, gift: GiftCents, rate: RateCents, payment: Payment }

data Debt { stylist: Stylist, month: YearMonth, rate: Int, minutes: Int }

data Ledger {
  has_begun: Bool = false,
  cents: Int = 0,
  newly_given: Int = 0,
  debts: List<List<Debt>> = [],  // a list for each month, oldest first
  pay: List<(Stylist, Text)> = [],
  totals: List<Text> = [],
}

fn Ledger.close(edit self, month: YearMonth, events: Month) {
  @cents += events.gift
  @newly_given += events.gift
  var saved = List<Haircut>()
  for haircut in events.haircuts {
    if fits(haircut, saved) and haircut.fate != :deleted { saved.push(haircut) }
  }

  if not saved.is_empty() { @has_begun = true }
  if not @has_begun { return }

  counted = saved.filter(it => (it.fate else :kept) == :kept)
  @debts.push(Stylist.all.map(who => {
    minutes = counted.filter(it => it.by == who).sum(it => Int(it.minutes))
    Debt { stylist: who, month, rate: events.rate, minutes }
  }))

  var left = @cents, covered = 0, carried = 0, spent = 0
  for edit debts in @debts {
    cost = debts.sum(it => it.rate * it.minutes)
    for edit debt in debts {
      if debt.minutes == 0 { continue }
      paid = if cost <= left { debt.minutes } else { debt.minutes * left / cost }
      line = "{month}: {paid} of {debt.minutes} from {debt.month} for {paid * debt.rate}"
      @pay.push((debt.stylist, line))
      debt.minutes -= paid
      covered += paid
      carried += debt.minutes
      spent += paid * debt.rate
    }

    left = max(left - cost, 0)
  }

  @cents -= spent
  logged = counted.sum(it => Int(it.minutes))
  @totals.push("{month}: {logged} {covered} {carried}, {@newly_given} {spent} {@cents}")
  @newly_given = 0
}

// A month's haircuts are all on one day.
fn fits(haircut: Haircut, saved: [Haircut]) -> Bool {
  saved.filter(it => it.by == haircut.by).sum(it => Int(it.minutes)) + haircut.minutes <= 480
}

fn log_haircut(haircut: Haircut, on: Date) {
  client = signed_in(haircut.by.name)
  log_minutes(client, haircut.minutes, on) catch e {
    expect e.message.starts_with("A day can hold 480 minutes")
    return
  }

  entry = copy client.send(Server.entries.mine()).entries[0].entry
  match haircut.fate else :kept {
    :kept => {}
    :set_aside => signed_in("owner").send(Server.review.set_aside(Seen.of(entry), true))
    :corrected => {
      signed_in("owner").send(Server.review.set_aside(Seen.of(entry), true))
      entries.change_entry(client, entry, entries.Details { ..entry.details, reason: :other })
    }
    :deleted => client.send(Server.entries.delete(Seen.of(entry)))
  }

  wait(1m)
}

fn expect_to_match(ledger: Ledger) {
  for who in Stylist.all {
    slips = signed_in(who.name).send(Server.payslips.mine()).reversed()
    lines = slips.flat_map(slip => slip.lines.map(it => {
      "{slip.month}: {it.tally.paid} of {it.tally.owed} from {it.month} for {it.tally.amount.units}"
    }))

    expect lines == ledger.pay.filter(it => it.0 == who).map(it => it.1)
  }

  totals = signed_in("sam").send(Server.supporters.monthly_totals()).reversed().map(it => {
    minutes = "{it.minutes_logged} {it.minutes_covered} {it.minutes_carried}"
    "{it.month}: {minutes}, {it.given.units} {it.paid.units} {it.left.units}"
  })

  expect totals == ledger.totals
  expect signed_in("owner").send(Server.gifts.list()).balance.units == ledger.cents
}

// A history begins in November, so that it crosses into a new year.
fn nth_month(number: Int) -> YearMonth {
  YearMonth { year: 2027, month: 11 }.plus_months(number) else panic("a history is short")
}

fn play_history(history: [Month]) {
  play(() => {
    _ = (open_fund(1), joined("sam"), Stylist.all.map(it => stylist(it.name)))
    var ledger = Ledger {}
    for number in 0..=history.size {
      // These are logged while last month is still waiting, and mustn't be paid with it.
      first_day = nth_month(number).first_day()
      skip_to(first_day)
      if history.get(number) is some(events) {
        for haircut in events.haircuts { log_haircut(haircut, first_day) }
      }

      if number == 0 { continue }
      ended = history[number - 1]
      set_rate(Money.units(ended.rate))
      if ended.gift > 0 { give(signed_in("owner"), Money.units(ended.gift)) }
      ledger.close(nth_month(number - 1), ended)
      match ended.payment {
        :early => if ledger.has_begun { signed_in("owner").send(paying(signed_in("owner"))) }
        :on_payday => skip_to(first_day.with_day(5))
        :after_outage => {
          kill()
          skip_to(first_day.with_day(12))
          start([])
          wait(1h)
        }
      }

      expect_to_match(ledger)
    }
  })
}

test "every month that's due is paid, just as a ledger kept by hand would" (history: [Month; 5]) {
  set_time_limit(5m)
  play_history(history)
}

test "three months wait at three rates, and are then paid off in turn" {
  tie = [Stylist.ann, :bo, :cy].map(by => Haircut { by, minutes: 10, fate: none })
  play_history([
    Month { haircuts: tie, gift: 2000, rate: 100, payment: :on_payday },
    Month { haircuts: tie, gift: 0, rate: 1000, payment: :after_outage },
    Month { haircuts: tie, gift: 0, rate: 1, payment: :early },
    Month { haircuts: [], gift: 16_000, rate: 50, payment: :on_payday },
    Month { haircuts: [], gift: 15_029, rate: 50, payment: :on_payday },
    Month { haircuts: [], gift: 1, rate: 50, payment: :early },
  ])
}

test "minutes that don't fit in a day aren't paid" {
  haircuts =
    [Fate.deleted, :corrected, :kept, :kept].map(fate => Haircut { by: :ann, minutes: 200, fate })
  play_history([Month { haircuts, gift: 30_000, rate: 10, payment: :on_payday }])
}
