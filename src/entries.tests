import server/scenarios { TestClient }
import ./account { joined, signed_in }
import ./main { play }
import ./salon { day, log_minutes, open_fund, skip_to, stylist }
import ./terms { Terms }

with scenarios

pub fn newest_entry(stylist: TestClient) -> Entry {
  copy stylist.send(Server.entries.mine()).entries[0].entry
}

test "a stylist can't see, correct or delete another's entry, and nor can the owner rewrite it" {
  play(() => {
    (ann, bo) = (stylist("ann"), stylist("bo"))
    log_minutes(ann, 20)
    entry = newest_entry(ann)
    change = Edit.of(entry.details, Details { day: day(3, 1), minutes: 1 })
    for other in [bo, open_fund(1)] {
      expect other.send(Server.entries.mine()).entries.is_empty()
      expect other.send(Server.entries.correct(entry.id, change)) fails e and e.kind is :not_found
      expect other.send(Server.entries.delete(Seen.of(entry))) fails e and e.kind is :not_found
    }

    expect newest_entry(ann) == entry
  })
}

test "a supporter has no log" {
  play(() => {
    sam = joined("sam")
    expect log_minutes(sam, 20) fails e and e.kind is :forbidden
    expect sam.send(Server.entries.mine()) fails e and e.kind is :forbidden
  })
}

test "last month can be logged and changed until its payday" {
  play(() => {
    ann = stylist("ann")
    closed = "February 2027 is closed, so its minutes can't be changed."
    skip_to(day(3, 4))
    log_minutes(ann, 20, day(2, 27))
    february = newest_entry(ann)
    log_minutes(ann, 30, day(3, 4))
    march = newest_entry(ann)

    skip_to(day(3, 5))
    expect log_minutes(ann, 20, day(2, 28)) fails e and e.message == closed
    expect ann.send(Server.entries.delete(Seen.of(february))) fails e and e.message == closed
    for (moved, target) in [(february, march), (march, february)] {
      moving = Server.entries.correct(moved.id, Edit.of(moved.details, target.details))
      expect ann.send(moving) fails e and e.message == closed
    }

    expect ann.send(Server.entries.mine()).entries.map(it => it.may_change) == [true, false]
  })
}

test "a day can't be logged before it has come in the salon's time zone" {
  play(() => {
    ann = stylist("ann")
    signed_in("owner").send(Server.terms.set_up(Terms { rate: 1, time_zone: "Pacific/Honolulu" }))
    log_minutes(ann, 20, day(2, 28))
    for later in [day(3, 1), Date { year: 9999, month: 12, day: 31 }] {
      expect log_minutes(ann, 20, later) fails e and e.message == "That day hasn't come yet."
    }
  })
}

test "a screen that's out of date can't correct or delete an entry" {
  play(() => {
    ann = stylist("ann")
    log_minutes(ann, 20)
    seen = newest_entry(ann)
    _ = ann.send(Server.entries.correct(seen.id, Edit.of(seen.details, Details {
      ..seen.details,
      minutes: 25,
    })))

    late = Edit.of(seen.details, Details { ..seen.details, minutes: 5 })
    expect ann.send(Server.entries.correct(seen.id, late)) fails e and e.code == "changed_elsewhere"
    expect ann.send(Server.entries.delete(Seen.of(seen))) fails e and e.code == "changed_elsewhere"
  })
}
