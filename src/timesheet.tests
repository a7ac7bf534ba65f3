// Plays generated steps around the close of February, and compares what's taken, shown and paid
// with a timesheet that's kept by hand. That follows NOTES.md, and shares no code with the server.
import calls { Seen }
import server/scenarios { TestClient }
import ./entries { Details, Entry }
import ./main { play }
import ./payslips
import ./review
import ./salon {
  change_entry, day, give, log_minutes, newest_entry, open_fund, paying, signed_in, skip_to,
  stylist,
}

with scenarios

// With few days and long haircuts, a day is often full.
table Workday | month: Int | day: Int {
  feb_27      | 2          | 27
  feb_28      | 2          | 28
  mar_1       | 3          | 1
}

table Length | minutes: Int {
  short      | 1
  long       | 239
  longest    | 240
}

data Work { on: Workday, length: Length }

// A number picks one of the entries.
type Step = log(Work) | correct(u8, Work) | delete(u8) | set_aside(u8) | next_day | pay_early
type Steps = List<Step> where it.size <= 20

data Line { id: Text, work: Work, is_set_aside: Bool = false, is_corrected: Bool = false }
data Timesheet { has_rate: Bool, today: Int = 1, is_paid: Bool = false, lines: List<Line> = [] }

fn Timesheet.is_open(self, on: Workday) -> Bool { on.month == 3 or (@today < 3 and not @is_paid) }

fn Timesheet.is_final(self, on: Workday) -> Bool { on.month == 2 and @is_paid }

fn Timesheet.has_room(self, work: Work, in_place_of: Str) -> Bool {
  others = @lines.filter(it => it.work.on == work.on and it.id != in_place_of)
  others.sum(it => it.work.length.minutes) + work.length.minutes <= 480
}

fn Timesheet.may_correct(self, line: Line, work: Work) -> Bool {
  is_late_fix = line.is_set_aside and line.work.on.month == 2 and work.on.month == 2
  (@is_open(line.work.on) and @is_open(work.on)) or (is_late_fix and @today < 5 and not @is_paid)
}

fn details_of(work: Work) -> Details {
  Details { day: day(work.on.month, work.on.day), minutes: work.length.minutes }
}

// A refusal has to be the mutation's own, and not a broken rule or a panic.
fn is_taken(send: fn() fails calls.CallError) -> Bool {
  send() catch e {
    expect e.kind is :invalid
    return false
  }

  true
}

fn shown_entry(ann: TestClient, id: Str) -> Entry {
  rows = ann.send(Server.entries.mine()).entries
  copy (rows.first_where(it => it.entry.id == id) else panic("that entry is missing")).entry
}

fn Timesheet.take_step(edit self, step: Step, owner: TestClient, ann: TestClient) {
  match step {
    :log(work) => {
      is_allowed = @is_open(work.on) and @has_room(work, "")
      expect is_taken(() => ann.send(Server.entries.log(details_of(work)))) == is_allowed
      if is_allowed { @lines.push(Line { id: newest_entry(ann).id, work }) }
    }
    :correct(pick, work) => if @pick(pick) is some(at) {
      line = copy @lines[at]
      is_allowed = @may_correct(line, work) and @has_room(work, line.id)
      expect is_taken(() => change_entry(ann, shown_entry(ann, line.id), details_of(work)))
        == is_allowed
      if is_allowed and work != line.work {
        @lines[at] = Line { ..line, work, is_corrected: line.is_set_aside }
      }
    }
    :delete(pick) => if @pick(pick) is some(at) {
      deleting = Server.entries.delete(Seen.of(shown_entry(ann, @lines[at].id)))
      is_allowed = @is_open(@lines[at].work.on)
      expect is_taken(() => ann.send(deleting)) == is_allowed
      if is_allowed { @lines.remove(at) }
    }
    :set_aside(pick) => if @pick(pick) is some(at) {
      line = copy @lines[at]
      is_set_aside = not line.is_set_aside
      deciding = Server.review.set_aside(Seen.of(shown_entry(ann, line.id)), is_set_aside)
      expect is_taken(() => owner.send(deciding)) == not @is_final(line.work.on)
      if not @is_final(line.work.on) {
        @lines[at] = Line { ..line, is_set_aside, is_corrected: false }
      }
    }
    :next_day => {
      @today += 1
      skip_to(day(3, @today))
      if @has_rate and @today >= 5 { @is_paid = true }
    }
    :pay_early => if @has_rate and not @is_paid {
      owner.send(paying(owner))
      @is_paid = true
    }
  }
}

fn Timesheet.pick(self, number: u8) -> Int? {
  if @lines.is_empty() { none } else { Int(number) % @lines.size }
}

fn Timesheet.expect_to_match(self, owner: TestClient, ann: TestClient) {
  rows = ann.send(Server.entries.mine()).entries.reversed()
  expect rows.map(it => it.entry) == @lines.map(it => Entry {
    id: it.id,
    details: details_of(it.work),
    is_set_aside: it.is_set_aside,
    is_waiting: it.is_corrected and not @is_final(it.work.on),
  })

  expect rows.map(it => (it.may_correct, it.may_delete))
    == @lines.map(it => (@may_correct(it, it.work), @is_open(it.work.on)))

  unpaid = owner.send(Server.review.unpaid_months())
  expect unpaid.sum(it => it.waiting) == rows.count(it => it.entry.is_waiting)
  expect unpaid.filter(it => it.has_closed).map(it => Int(it.month.month))
    == if @today >= 3 and not @is_paid { [2] } else { [] }

  counted = @lines.filter(it => @is_final(it.work.on) and not it.is_set_aside)
  expect ann.send(Server.payslips.mine()).sum(it => it.tally.paid)
    == counted.sum(it => it.work.length.minutes)
}

// With no rate, payday passes and the month stays unpaid.
test "a stylist's changes are taken or refused just as a timesheet kept by hand says" (
  has_rate: Bool,
  steps: Steps,
) {
  set_time_limit(5m)
  play(() => {
    (owner, ann) = (if has_rate { open_fund(1) } else { signed_in("owner") }, stylist("ann"))
    give(owner, 1000)
    log_minutes(stylist("bo"), 1, day(2, 27))  // so that February always has a payout

    // Every run begins with an entry that counts, and one that's set aside.
    work = Work { on: :feb_27, length: :long }
    var sheet = Timesheet { has_rate }
    for step in [Step.log(work), :log(work), :set_aside(1)] + steps {
      sheet.take_step(step, owner, ann)
      sheet.expect_to_match(owner, ann)
      scenarios.wait(1s)
    }
  })
}
