// A stylist's own payslips, and what the next payout will bring.
import ../../share/payslip { Payslip }
import ../../src/account
import ../../src/estimates
import ../../src/payslips
import ../../src/strikes
import ./coverage { Coverage }
import ./estimate_card { EstimateCard, OwnersEstimateCard }
import ./layout { Heading, Shell }
import ./parts { Stat }
import ./strike_tables { OwnStrikes }
import ./words { dollars, month_and_year, short_date }

view PayScreen() at "/my-pay" in Shell {
  live me = await Server.account.me()
  live slips = await Server.payslips.mine()
  live struck = await Server.strikes.mine()
  live estimate = await Server.estimates.mine()
  live so_far = payslip.total(@slips.map(slip => slip.tally))

  // Each payslip takes over all that the one before it carried forward.
  live waiting = @slips.first()?.tally.carried else 0
  live struck_since = @struck.filter(it => not it.is_final).sum(it => it.minutes)

  <Heading
    title="My pay"
    detail="If the fund is short, everyone is scaled down equally, and the rest is paid first next time."
  />
  <dl class="stats">
    <Stat label="Earned so far" figure={dollars(@so_far.amount)}/>
    <Stat label="Minutes covered" figure={@so_far.paid.with_commas()}/>
    <Stat
      label="Minutes carried forward"
      figure={@waiting.with_commas()}
      note={
        if @struck_since > 0 { "of which {@struck_since.with_commas()} struck since" } else { "" }
      }
    />
  </dl>
  if @me.role is :owner { <OwnersEstimateCard/> } else { <EstimateCard estimate={@estimate}/> }
  if not @struck.is_empty() {
    <div class="stack">
      <h2>"Minutes that the owner has struck"</h2>
      <OwnStrikes own={@struck}/>
    </div>
  }
  if @slips.is_empty() {
    <p class="empty">
      "Your first payslip will be here on payday, the 5th of the month after your first entry."
    </p>
  }
  for slip in @slips key slip.month { <PayslipCard slip={slip}/> }
}

view PayslipCard(slip: Payslip) {
  <div class="card payslip">
    <div class="stack tight">
      <h2>"{month_and_year(slip.month)} payout"</h2>
      <p class="large-figure">{dollars(slip.tally.amount)}</p>
      if slip.handed_over_on is some(day) {
        <p><span class="badge success">"Handed over {short_date(day)}"</span></p>
      } else if slip.tally.amount > 0 {
        <p><span class="badge">"Not handed over yet"</span></p>
      }
    </div>
    <Coverage lines={slip.lines}/>
  </div>
}
