import calls { Edit, Seen }
import server/scenarios { kill, start, wait }
import ./gifts
import ./main { play }
import ./payslips
import ./people
import ./salon {
  day, gift_of, give, invited, last_pay, log_minutes, newest_gift, open_fund, restore_old_data,
  set_rate, short_march, signed_in, skip_to, stylist,
}
import ./terms

with scenarios

fn balance() -> Text { "{signed_in("owner").send(Server.gifts.list()).balance}" }

test "a short month is scaled down, and the rest is paid first, at its old rate" {
  play(() => {
    short_march()
    skip_to(day(4, 4))
    expect last_pay("ann").is_empty()
    log_minutes(signed_in("bo"), 50, day(4, 2))

    skip_to(day(4, 5))
    expect last_pay("ann") == ["2027-03: 60 of 80 for 30.00"]
    expect last_pay("bo") == ["2027-03: 30 of 40 for 15.00"]
    expect balance() == "0.20"

    // March's last 30 minutes cost $15, which leaves $60.20 for April's 150, at $2 each.
    set_rate(2)
    give(signed_in("owner"), 75)
    log_minutes(stylist("cy"), 100, day(4, 5))
    skip_to(day(5, 5))
    expect last_pay("ann") == ["2027-03: 20 of 20 for 10.00"]
    expect last_pay("bo") == ["2027-03: 10 of 10 for 5.00", "2027-04: 10 of 50 for 20.00"]
    expect last_pay("cy") == ["2027-04: 20 of 100 for 40.00"]

    // Minutes wait through a month with no gifts and no entries.
    skip_to(day(6, 5))
    expect last_pay("cy") == ["2027-04: 0 of 80 for 0.00"]
    give(signed_in("owner"), 300)
    skip_to(day(7, 5))
    expect last_pay("cy") == ["2027-04: 80 of 80 for 160.00"]
    expect balance() == "60.20"
  })
}

test "paydays that pass while the server is down are each made up once" {
  play(() => {
    short_march()
    wait(2h)
    kill()
    skip_to(day(5, 20))
    for _ in 0..2 {
      start([])
      wait(3h)
      slips = signed_in("ann").send(Server.payslips.mine())
      expect slips.map(it => "{it.month}: {it.tally.amount}") == ["2027-04: 0.00", "2027-03: 30.00"]
      kill()
    }
  })
}

test "nothing is paid until there's a rate" {
  play(() => {
    log_minutes(stylist("ann"), 10)
    give(signed_in("owner"), 50)
    skip_to(day(4, 10))
    expect last_pay("ann").is_empty()
    _ = open_fund(1.5)
    wait(1h)
    expect last_pay("ann") == ["2027-03: 10 of 10 for 15.00"]
  })
}

test "a stylist who has left is still paid" {
  play(() => {
    (owner, (ann, ann_id)) = (open_fund(1), invited("ann", :stylist))
    give(owner, 50)
    log_minutes(ann, 20)
    owner.send(Server.people.set_disabled(ann_id, true))
    skip_to(day(4, 5))
    expect balance() == "30.00"
  })
}

test "a gift can't be taken back once it has been paid out" {
  play(() => {
    short_march()
    skip_to(day(4, 5))
    owner = signed_in("owner")
    gift = newest_gift(owner)
    refusal = "That would take back money that has been paid out. Only $0.20 is left in the fund."
    expect owner.send(Server.gifts.delete(Seen.of(gift))) fails e and e.message == refusal
    expect owner.send(Server.gifts.correct(gift.id, Edit.of(gift.details, gift_of(44.99)))) fails e
      and e.message == refusal
    _ = owner.send(Server.gifts.correct(gift.id, Edit.of(gift.details, gift_of(45))))
    expect balance() == "0.00"
  })
}

test "a spent gift that bounces can be removed once the salon has given the gap" {
  play(() => {
    short_march()
    skip_to(day(4, 5))
    owner = signed_in("owner")
    bounced = newest_gift(owner)
    give(owner, 45)
    owner.send(Server.gifts.delete(Seen.of(bounced)))
    expect balance() == "0.00" and last_pay("ann") == ["2027-03: 60 of 80 for 30.00"]
  })
}

test "payday begins by the salon's clock" {
  play(() => {
    owner = signed_in("owner")
    owner.send(Server.terms.set_up(terms.Terms { rate: 1, time_zone: "Pacific/Auckland" }))
    log_minutes(stylist("ann"), 10, day(2, 20))
    give(owner, 50)

    // Auckland is 13 hours ahead, so its March 5 begins at 11:00 UTC on the 4th.
    skip_to(day(3, 3))
    wait(22h + 30m)
    expect last_pay("ann").is_empty()
    wait(1h)
    expect last_pay("ann") == ["2027-02: 10 of 10 for 10.00"]
  })
}

test "minutes that are logged just before payday take nothing from a colleague" {
  play(() => {
    (owner, _, bo) = (open_fund(1), stylist("ann"), stylist("bo"))
    give(owner, 500)
    log_minutes(bo, 120)
    skip_to(day(4, 4))
    wait(11h + 50m)
    ann = signed_in("ann")
    for number in 0..50 {
      log_minutes(ann, 240, day(3, 1 + number / 2)) catch e {
        expect e.message == "March 2027 is closed, so its minutes can't be changed."
      }
    }

    skip_to(day(4, 5))
    expect last_pay("bo") == ["2027-03: 120 of 120 for 120.00"]
    expect last_pay("ann").is_empty()
  })
}

test "minutes that the second release carried are paid by this one" {
  play(() => {
    skip_to(day(4, 6))
    restore_old_data(:second)
    expect last_pay("ann") == ["2027-03: 30 of 150 for 30.00"]
    set_rate(2)
    give(signed_in("owner"), 160)
    skip_to(day(5, 5))
    expect last_pay("ann") == ["2027-03: 120 of 120 for 120.00"]
    expect last_pay("bo") == ["2027-03: 40 of 40 for 40.00"]
  })
}
