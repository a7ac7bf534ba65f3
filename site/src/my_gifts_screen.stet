// A person's own gifts.
import locale
import extra/data_table { column }
import ../../src/supporters
import ./layout { Heading, Shell }
import ./parts { Stat }
import ./words { dollars, minutes }

view MyGiftsScreen() at "/my-gifts" in Shell {
  live giving = await Server.supporters.my_gifts()
  live total = @giving.gifts.sum(gift => gift.amount)
  live columns = [column("day", "Received"), column("amount", "Amount", cell_class: "card-top")]
  live table =
    data_table.table(@giving.gifts, gift => "{gift.number}", @columns, default_sort: "-day")

  <Heading title="My gifts" detail="Only you and the salon's owner see these."/>
  if @giving.gifts.is_empty() {
    <p class="empty">
      "To give, speak to the salon's owner. Once they've recorded your gift, it will be listed here."
    </p>
  } else {
    <dl class="stats">
      <Stat label="You've given" figure={dollars(@total)} note="Thank you."/>
      if @giving.rate is some(rate) {
        <Stat
          label="That's enough for"
          figure={minutes(@total.units / rate.units)}
          note="at today's rate of {dollars(rate)} a minute"
        />
      }
    </dl>
    <data_table.Table table={@table} label="My gifts">
      view cell(gift, field) {
        if field == "day" { {locale.date(gift.day)} } else { {dollars(gift.amount)} }
      }
    </data_table.Table>
    if @giving.gifts.size > 10 { <data_table.Footer table={@table}/> }
  }
}
