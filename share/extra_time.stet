// What an entry, a request or a strike can say. There's no free text, so none can name a child.

pub type Minutes = Int where 1 <= it <= 240, "Enter from 1 to 240 minutes."

// The most that one stylist's entries for a day can add up to, whether or not they're set aside,
// along with their requests that are waiting or approved.
pub const max_minutes_a_day = 480

pub table Reason | label: Str {
  breaks         | "Long breaks"
  second_try     | "A second try"
  settling_in    | "Settling in"
  slower_pace    | "A slower pace"
  other          | "Something else"
}

pub table StrikeReason | label: Str {
  typing_mistake       | "Typing mistake"
  logged_twice         | "Logged twice"
  other                | "Something else"
}
