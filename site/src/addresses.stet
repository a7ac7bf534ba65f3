// Anyone can take any name, so the owner is also shown the address that a stylist signs in with.
import ../../src/people { Person }

// The list comes from a query of its own, so for a moment it may lack someone who is new.
pub fn email_of(everyone: [Person], id: Str) -> Text {
  everyone.first_where(person => person.id == id)?.email else "…"
}
