// A bar for each month worked, showing how much of it a payout covers.
import ../../share/payslip { PayLine, Tally }
import ./words { dollars, minutes, month_and_year }

pub view Coverage(lines: [PayLine]) {
  <ol class="coverage">
    for line in lines key line.month {
      tally = line.tally
      <li>
        <div class="row">
          <strong>{month_and_year(line.month)}</strong>
          <span class="end number">{dollars(tally.amount)}</span>
        </div>
        if tally.owed > 0 {
          <progress value="{tally.paid}" max="{tally.owed}" aria-label="Minutes covered"></progress>
        }
        <div class="row">
          <small class="muted">
            "{tally.paid.with_commas()} of {minutes(tally.owed)} at {dollars(line.rate)}"
          </small>
          if tally.carried > 0 {
            <small class="end">"{tally.carried.with_commas()} carried forward"</small>
          }
        </div>
        <LateAndStruck tally={tally}/>
      </li>
    }
  </ol>
}

pub view LateAndStruck(tally: Tally) {
  if tally.is_adjusted() {
    <div class="row">
      if tally.late > 0 {
        <span class="badge">{words.late_minutes(tally.late)}</span>
      }
      if tally.struck > 0 { <span class="badge">"{minutes(tally.struck)} struck"</span> }
    </div>
  }
}
