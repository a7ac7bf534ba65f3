// A bar for each month worked, showing how much of it a payout covers.
import ../../share/payslip { PayLine }
import ./words { dollars, minutes, month_and_year }

pub view Coverage(lines: [PayLine]) {
  <ol class="coverage">
    for line in lines key line.month {
      tally = line.tally
      <li>
        <div class="row">
          <strong>{month_and_year(line.month)}</strong>
          <span class="end number">{dollars(tally.amount)}</span>
        </div>
        <progress value="{tally.paid}" max="{tally.owed}" aria-label="Minutes covered"></progress>
        <div class="row">
          <small class="muted">
            "{tally.paid.with_commas()} of {minutes(tally.owed)} at {dollars(line.rate)}"
          </small>
          if tally.carried > 0 {
            <small class="end">"{tally.carried.with_commas()} carried forward"</small>
          }
        </div>
        if tally.late > 0 {
          <div class="row"><span class="badge">{words.late_minutes(tally.late)}</span></div>
        }
      </li>
    }
  </ol>
}
