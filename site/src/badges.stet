// The badges that say how an entry, a request, a gift or a person stands. A table only searches its
// rows' fields, so one that has Search also puts their words in a field, and names that in the
// column's `also_shows`.
import ../../src/entries { Entry }
import ../../src/gifts { Gift }
import ../../src/people { Person }
import ../../src/requests { Request }

pub type Tone = plain | warning | success

pub table Badge    | label: Str                         | tone: Tone {
  not_counted      | "Not counted"                      | :warning
  corrected        | "Corrected, waiting for the owner" | :plain
  waiting          | "Waiting"                          | :warning
  withdrawn        | "Withdrawn"                        | :plain
  declined         | "Declined"                         | :plain
  approved         | "Approved"                         | :success
  no_account       | "No account"                       | :plain
  invited          | "Invited"                          | :plain
  invitation_ended | "Invitation ended"                 | :warning
  disabled         | "Disabled"                         | :warning
}

pub fn of_entry(entry: Entry) -> List<Badge> {
  var badges = List<Badge>()
  if entry.is_set_aside { badges.push(:not_counted) }
  if entry.is_waiting { badges.push(:corrected) }
  badges
}

pub fn of_request(request: Request) -> Badge {
  match request.status {
    :waiting => :waiting
    :withdrawn => :withdrawn
    :declined => :declined
    :approved | :taken_in => :approved
  }
}

pub fn of_gift(gift: Gift) -> List<Badge> {
  if gift.details.giver.account_id() is none { [:no_account] } else { [] }
}

pub fn of_person(person: Person) -> List<Badge> {
  var badges = List<Badge>()
  if person.is_invited {
    badges.push(if person.has_invitation_ended { :invitation_ended } else { :invited })
  }

  if person.is_disabled { badges.push(:disabled) }
  badges
}

pub fn words(badges: [Badge]) -> Text { badges.map(badge => badge.label).join(" ") }

pub view OneBadge(badge: Badge) {
  <span class="badge" class.warning={badge.tone is :warning} class.success={badge.tone is :success}>
    {badge.label}
  </span>
}

// These follow a cell's text.
pub view Badges(badges: List<Badge>) {
  for badge in badges { " " <OneBadge badge={badge}/> }
}
