// Small views that several screens use.
import time { YearMonth }
import ../../src/entries { Entry }
import ../../src/requests { Request }
import ./badges { Badges, OneBadge }
import ./words { month_and_year }

// An input and its label. If what's typed is refused, Stet puts the reason after the label, inside
// the div.
pub view Field(label: Str, ...input) {<div><label>{label} <input .../></label></div>}

// One figure in a `<dl class="stats">`.
pub view Stat(label: Str, figure: Str, note: Str = "") {
  <div>
    <dt>{label}</dt>
    <dd class="figure">{figure}</dd>
    if not note.is_empty() { <dd class="muted">{note}</dd> }
  </div>
}

pub view IconButton(label: Str, children: view(), ...button) {
  <button type="button" class="ghost icon small" aria-label={label} data-tip={label} ...>
    children()
  </button>
}

pub view DialogButtons(accept: Str, on.cancel) {
  <footer>
    <button type="button" on.click={on.cancel()}>"Cancel"</button>
    <button class="primary">{accept}</button>
  </footer>
}

pub view ReasonFor(entry: Entry) {
  {entry.details.reason.label}
  <Badges badges={badges.of_entry(entry)}/>
}

pub view RequestStatus(request: Request) {
  <OneBadge badge={badges.of_request(request)}/>
  if request.payout is some(payout) {
    " " <TakenIn payout={payout} is_final={request.status is :taken_in}/>
  }
}

// Which payout takes in an approval or a strike.
pub view TakenIn(payout: YearMonth, is_final: Bool) {
  <small class="muted">
    if is_final {
      "Final, in the {month_and_year(payout)} payout"
    } else {
      "For the {month_and_year(payout)} payout"
    }
  </small>
}
