// The badges in a table's rows. A table only searches its rows' fields, so a screen that draws
// badges also puts their words in a field, and names that in the column's `also_shows`.
import ../../src/entries { Entry }
import ../../src/gifts { Gift }
import ../../src/people { Person }

pub table Badge    | label: Str                         | is_warning: Bool {
  not_counted      | "Not counted"                      | true
  corrected        | "Corrected, waiting for the owner" | false
  no_account       | "No account"                       | false
  invited          | "Invited"                          | false
  invitation_ended | "Invitation ended"                 | true
  disabled         | "Disabled"                         | true
}

pub fn of_entry(entry: Entry) -> List<Badge> {
  var badges = List<Badge>()
  if entry.is_set_aside { badges.push(:not_counted) }
  if entry.is_waiting { badges.push(:corrected) }
  badges
}

pub fn of_gift(gift: Gift) -> List<Badge> {
  if gift.details.giver.account_id() is none { [:no_account] } else { [] }
}

pub fn of_person(person: Person) -> List<Badge> {
  var badges = List<Badge>()
  if person.is_invited {
    badges.push(if person.has_invitation_ended { :invitation_ended } else { :invited })
  }

  if person.is_disabled { badges.push(:disabled) }
  badges
}

pub fn words(badges: [Badge]) -> Text { badges.map(badge => badge.label).join(" ") }

pub view Badges(badges: List<Badge>) {
  for badge in badges {
    " " <span class="badge" class.warning={badge.is_warning}>{badge.label}</span>
  }
}
