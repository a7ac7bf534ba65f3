import calls { Seen }
import server/scenarios
import ./account { joined, signed_in }
import ./approvals { approve_now }
import ./entries { change_entry, change_minutes, newest_entry }
import ./main { play }
import ./payouts { next_sheet, paying }
import ./requests { ask_for, paid_march }
import ./review
import ./salon { day, give, log_minutes, open_fund, set_rate, short_march, skip_to, stylist }

with scenarios

// The payout's month with its minutes and pay, and then each line.
fn in_short(estimate: Estimate) -> List<Text> {
  tally = estimate.tally else return ["{estimate.month}: no rate"]
  lines = estimate.lines.map(it => "{it.tally.paid} from {it.month} at {it.rate}")
  [Text("{estimate.month}: {tally.paid} for {tally.amount}")] + lines
}

fn estimate_for(name: Str) -> List<Text> { in_short(signed_in(name).send(Server.estimates.mine())) }

test "an estimate follows entries that are corrected, moved, set aside and deleted" {
  play(() => {
    (owner, ann) = (open_fund(1), stylist("ann"))
    log_minutes(ann, 60, day(2, 20))
    scenarios.wait(1s)
    log_minutes(ann, 30, day(2, 21))
    change_minutes(ann, newest_entry(ann), 35)
    expect estimate_for("ann") == ["2027-02: 95 for 95.00", "95 from 2027-02 at 1.00"]

    owner.send(Server.review.set_aside(Seen.of(newest_entry(ann)), true))
    change_minutes(ann, newest_entry(ann), 25)
    expect estimate_for("ann")[0] == "2027-02: 60 for 60.00"
    owner.send(Server.review.set_aside(Seen.of(newest_entry(ann)), false))
    expect estimate_for("ann")[0] == "2027-02: 85 for 85.00"

    change_entry(ann, newest_entry(ann), entries.Details { day: day(3, 1), minutes: 25 })
    expect estimate_for("ann")[0] == "2027-02: 60 for 60.00"
    ann.send(Server.entries.delete(Seen.of(ann.send(Server.entries.mine()).entries[1].entry)))
    expect estimate_for("ann") == ["2027-03: 25 for 25.00", "25 from 2027-03 at 1.00"]
  })
}

test "a stylist's estimate counts all that they're owed, however short the fund is" {
  play(() => {
    short_march()
    expect next_sheet(signed_in("owner")).slips.map(it => it.tally.paid) == [60, 30]
    expect estimate_for("ann") == ["2027-03: 80 for 40.00", "80 from 2027-03 at 0.50"]

    skip_to(day(4, 5))
    expect estimate_for("ann") == ["2027-04: 20 for 10.00", "20 from 2027-03 at 0.50"]
  })
}

test "until the first payout, an estimate's month goes by the stylist's own entries" {
  play(() => {
    (owner, ann, bo) = (open_fund(1), stylist("ann"), stylist("bo"))
    log_minutes(ann, 30, day(2, 20))
    owner.send(Server.review.set_aside(Seen.of(newest_entry(ann)), true))
    log_minutes(ann, 5)
    log_minutes(bo, 10)
    expect estimate_for("ann") == ["2027-02: 0 for 0.00"]
    expect estimate_for("bo")[0] == "2027-03: 10 for 10.00"

    // After that, everyone waits for last month, whether or not they have minutes in it.
    owner.send(paying(owner))
    _ = stylist("cy")
    skip_to(day(4, 2))
    log_minutes(signed_in("cy"), 20, day(4, 2))
    expect estimate_for("cy") == ["2027-03: 0 for 0.00"]
  })
}

test "late minutes in a month that had none are estimated at the rate that's set now" {
  play(() => {
    paid_march(500)
    skip_to(day(5, 10))
    approve_now(ask_for(signed_in("bo"), 10, day(4, 20)))
    approve_now(ask_for(signed_in("bo"), 5, day(3, 20)))
    set_rate(2)
    expect estimate_for("bo")
      == ["2027-05: 15 for 25.00", "5 from 2027-03 at 1.00", "10 from 2027-04 at 2.00"]

    skip_to(day(6, 5))
    expect estimate_for("bo") == ["2027-06: 0 for 0.00"]
  })
}

test "a supporter who asks for an estimate is refused" {
  play(() => {
    expect joined("sam").send(Server.estimates.mine()) fails e and e.kind is :forbidden
  })
}
