// A person's own gifts.
import locale
import extra/data_table { column }
import ../../share/money { Money, Rate }
import ../../src/supporters
import ./clocks { Clocks }
import ./layout { Heading, Shell }
import ./paged_table { PagedTable }
import ./words { dollars, minutes }

view MyGiftsScreen() at "/my-gifts" in Shell {
  live giving = await Server.supporters.my_gifts()
  live total = @giving.gifts.sum(gift => gift.amount)
  live columns = [column("day", "Received"), column("amount", "Amount", cell_class: "card-top")]
  live table =
    data_table.table(@giving.gifts, gift => "{gift.number}", @columns, default_sort: "-day")

  <Heading title="My gifts" detail="Only you and the salon's owner see these."/>
  if @giving.gifts.is_empty() {
    <p class="empty">
      "To give, speak to the salon's owner. Once they've recorded your gift, it will be listed here."
    </p>
  } else {
    <div class="with-aside">
      <Thanks total={@total} rate={@giving.rate}/>
      <div class="stack">
        <PagedTable table={@table} label="My gifts">
          view cell(gift, field) {
            if field == "day" { "{locale.date(gift.day)}" } else { "{dollars(gift.amount)}" }
          }
        </PagedTable>
      </div>
    </div>
  }
}

view Thanks(total: Money, rate: Rate?) {
  <div class="card stack">
    <h2>"Thank you for giving"</h2>
    <p class="large-figure">{dollars(total)}</p>
    if rate is some(price) {
      bought = total.units / price.units
      per_clock = clocks.minutes_per_clock(bought)
      <p>"At today's rate, that's enough for " <strong>{minutes(bought)}</strong> "."</p>
      <Clocks minutes={bought} per_clock={per_clock}/>
      <small class="muted">{clocks.legend(per_clock)}</small>
    }
  </div>
}
