// What the next payout will bring. It has no bars, so that it doesn't look like a payslip.
import ../../share/calendar
import ../../share/payslip { PayLine }
import ../../src/estimates { Estimate }
import ../../src/payouts
import ./coverage { LateAndStruck }
import ./words { dollars, minutes, month_and_year, short_date }

// A screen can't await this, since it would then be refused to stylists.
pub view OwnersEstimateCard() {
  live own_part = Server.payouts.own_part()

  if @own_part is some(estimate) { <EstimateCard estimate={estimate} is_scaled={true}/> }
}

pub view EstimateCard(estimate: Estimate, is_scaled: Bool = false) {
  live condition = if is_scaled { "as the fund stands today" } else { "if the fund has enough" }

  <div class="card estimate">
    <div class="stack tight">
      <h2>"Next payout"</h2>
      <p>
        "For {month_and_year(estimate.month)}. Payday is {short_date(calendar.payday(estimate.month))}."
      </p>
      match estimate.tally {
        none => <p class="muted">"No rate is set yet, so there's no amount to estimate."</p>
        some(_) if estimate.lines.is_empty() => <p class="muted">"There's nothing so far."</p>
        some(tally) => {
          <p class="estimated-pay">"About {dollars(tally.amount)}"</p>
          <p>"for {minutes(tally.paid)}, {@condition}"</p>
        }
      }
    </div>
    if not estimate.lines.is_empty() {
      <div class="stack">
        <ol class="list">
          for line in estimate.lines key line.month { <Line line={line}/> }
        </ol>
        <p class="muted">
          "This is an estimate, not a payslip, and it can change until it's paid out."
          if not is_scaled {
            " If the fund is short, you'll get less, and the rest is carried forward."
          }
        </p>
      </div>
    }
  </div>
}

view Line(line: PayLine) {
  <li>
    <div class="stack tight">
      <strong>{month_and_year(line.month)}</strong>
      <small>"{minutes(line.tally.paid)} at {dollars(line.rate)}"</small>
      if line.tally.carried > 0 {
        <small>"{line.tally.carried.with_commas()} more would be carried forward"</small>
      }
      <LateAndStruck tally={line.tally}/>
    </div>
    <span class="number">{dollars(line.tally.amount)}</span>
  </li>
}
