// Where the owner puts right a month that has been paid out.
import ../../src/approvals
import ../../src/people
import ../../src/strikes
import ./layout { Heading, Shell }
import ./request_tables { DecidedRequests, WaitingRequests }
import ./strike_tables { CarriedTable, SalonStrikes }

view AdjustmentsScreen() at "/adjustments" in Shell {
  live days = await Server.approvals.list()
  live carried = await Server.strikes.carried()
  live struck = await Server.strikes.list()
  live everyone = await Server.people.list()

  <Heading
    title="Adjustments"
    detail="Put right a month that has been paid out. The next payout takes in each approval and strike, and until then you can undo it."
  />
  <section class="stack">
    <h2>"Late minutes that are waiting for you"</h2>
    <WaitingRequests days={@days} everyone={@everyone}/>
  </section>
  <section class="stack">
    <h2>"Earlier requests"</h2>
    <DecidedRequests days={@days} everyone={@everyone}/>
  </section>
  <section class="stack">
    <h2>"Minutes that the last payout carried"</h2>
    <CarriedTable carried={@carried} everyone={@everyone}/>
  </section>
  <section class="stack">
    <h2>"Struck minutes"</h2>
    <SalonStrikes all={@struck} everyone={@everyone}/>
  </section>
}
