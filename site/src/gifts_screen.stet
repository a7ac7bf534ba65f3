// The owner's book of gifts.
import calls
import fields
import icons { Icon }
import locale
import extra/data_table { column, DataTable }
import widgets/dialog
import ../../src/account
import ../../src/gifts { Gift }
import ./badges { Badges }
import ./gift_forms { GiftEditor, NewGiftDialog }
import ./layout { Heading, Shell }
import ./parts { IconButton, Stat }
import ./words { dollars }

view GiftsScreen() at "/gifts" in Shell {
  live book = await Server.gifts.list()
  live me = await Server.account.me()
  live given = @book.gifts.sum(gift => gift.details.amount)
  var is_adding = false
  var editing_id: Text? = none

  <Heading title="Gifts" detail="A gift joins the fund as soon as you record it.">
    <button class="primary" on.click={@is_adding = true}>
      <Icon name={icons.plus}/>"Record a gift"
    </button>
  </Heading>
  <dl class="stats">
    <Stat label="Given so far" figure={dollars(@given)}/>
    <Stat label="Paid to stylists" figure={dollars(@given - @book.balance)}/>
    <Stat label="In the fund" figure={dollars(@book.balance)}/>
  </dl>
  <GiftTable gifts={@book.gifts} on.correct={@editing_id = value}/>

  if @is_adding {
    <NewGiftDialog today={@me.today} on.close={@is_adding = false}/>
  }
  if @book.gifts.first_where(gift => gift.id == @editing_id) is some(gift) {
    <GiftEditor gift={gift} key={gift.id} on.close={@editing_id = none}/>
  }
}

// `amount` and `badges` are as they're shown, for Search.
data GiftRow { gift: Gift, amount: Text, badges: Text }
GiftRow is fields.Fields

view GiftTable(gifts: List<Gift>, on.correct: Text) {
  live rows = gifts.map(gift => GiftRow {
    gift,
    amount: dollars(gift.details.amount),
    badges: badges.words(badges.of_gift(gift)),
  })

  live columns = [
    column("gift.details.giver.name", "From", cell_class: "wrap", also_shows: ["badges"]),
    column("gift.details.day", "Received"),
    column("gift.details.amount", "Amount", also_shows: ["amount"]),
    data_table.actions_column("Actions", width: 104),
  ]
  live table =
    data_table.table(@rows, row => row.gift.id, @columns, default_sort: "-gift.details.day")

  <DataTable table={@table} label="Gifts" empty="No gifts yet. Record the first when it arrives.">
    view cell(row, field) {
      gift = row.gift
      match field {
        "gift.details.giver.name" => {
          {gift.details.giver.name()}
          <Badges badges={badges.of_gift(gift)}/>
        }
        "gift.details.amount" => "{row.amount}"
        "gift.details.day" => "{locale.date(gift.details.day)}"
        else => <GiftButtons gift={gift} on.correct={on.correct(gift.id)}/>
      }
    }
  </DataTable>
}

view GiftButtons(gift: Gift, on.correct) {
  live decision = calls.deciding_on(gift)
  live name = "{dollars(gift.details.amount)} from {gift.details.giver.name()}"

  <IconButton label="Correct {@name}" on.click={on.correct()}>
    <Icon name={icons.pencil}/>
  </IconButton>
  <IconButton
    label="Delete {@name}"
    on.click={
      if await dialog.confirm(
        "Delete the gift of {@name}?",
        accept: "Delete",
        is_destructive: true,
      ) {
        await Server.gifts.delete(@decision.seen)
      }
    }
  >
    <Icon name={icons.trash_2}/>
  </IconButton>
}
