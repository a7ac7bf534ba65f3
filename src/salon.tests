// What the scenes share. Each scene starts on the morning of March 1, 2027.
import test_tabs { BrowserTab, css }
import time { Date }
import server/scenarios { TestClient }
import ../share/money { GiftAmount }
import ./gifts

pub fn day(month: Int, day_of_month: Int) -> Date {
  Date.of(2027, month, day_of_month) else panic("there's no such day")
}

pub fn gift_of(amount: GiftAmount, account_id: Text? = none) -> gifts.Details {
  gifts.Details { giver: "A friend", account_id, amount, day: day(3, 1) }
}

pub fn give(owner: TestClient, amount: GiftAmount, account_id: Text? = none) {
  owner.send(Server.gifts.record(gift_of(amount, account_id)))
}

pub fn figures(tab: BrowserTab) -> List<Text> { tab.texts(css(".stats .figure")) }

// Each row of the table that has this label, with bars between the cells that have any text.
pub fn rows_of(tab: BrowserTab, label: Str) -> List<Text> {
  rows: Text = "table[aria-label='{label}'] tbody tr"
  List.filled_by(tab.count(css(rows)), i => {
    tab.texts(css("{rows}:nth-child({i + 1}) > *")).filter(cell => not cell.is_empty()).join(" | ")
  })
}
