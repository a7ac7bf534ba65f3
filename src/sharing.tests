fn due(month: time.Month, minutes: Size, rate: Rate = 1) -> Due {
  Due { stylist_id: "", month: YearMonth { year: 2027, month }, rate, minutes }
}

fn paid(fund: Money, dues: [Due]) -> List<Size> { share_out(fund, dues).map(share => share.paid) }

test "everyone is paid in full if there's enough" {
  expect paid(each(90, 500), [due(3, 60), due(3, 30)]) == [60, 30]
  expect paid(10, []).is_empty()
}

test "everyone is scaled down equally if there isn't" {
  expect paid(45, [due(3, 60), due(3, 30)]) == [30, 15]
  expect paid(0, [due(3, 60), due(3, 30)]) == [0, 0]
}

test "a minute that can't be shared equally stays in the fund" {
  expect paid(20, [due(3, 10), due(3, 10), due(3, 10), due(4, 1)]) == [6, 6, 6, 0]
}

test "earlier months come first, each at its own rate" {
  expect paid(100, [due(5, 99), due(4, 80, rate: 2), due(3, 40, rate: 0.5)]) == [0, 40, 40]

  december = Due { ..due(12, 30), month: YearMonth { year: 2026, month: 12 } }
  expect paid(40, [due(1, 30), december]) == [10, 30]
}

type SpringMonth = Int where 3 <= it <= 5

// This goes month by month, as someone with a calculator would.
test "the shares match those worked out by hand" (cents: u16, rows: List<(SpringMonth, u8)>) {
  dues = rows.map(((month, minutes)) => due(month, minutes, rate: Money.units(month * 15)))
  var left = Int(cents), expected = List.filled(rows.size, 0)
  for month in 3..=5 {
    cost = rows.filter(row => row.0 == month).sum(row => Int(row.1)) * month * 15
    for i, row in rows {
      if row.0 == month {
        expected[i] = if cost <= left { Int(row.1) } else { Int(row.1) * left / cost }
      }
    }

    if cost > left { break }
    left -= cost
  }

  expect paid(Money.units(cents), dues).map(minutes => Int(minutes)) == expected
}
