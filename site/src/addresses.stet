// Anyone can take any name, so the owner is also shown the address that a stylist signs in with.
import extra/data_table { Column, column }
import ../../src/people { Person }

// The list comes from a query of its own, so for a moment it may lack someone who is new.
pub fn email_of(everyone: [Person], id: Str) -> Text {
  everyone.first_where(person => person.id == id)?.email else "…"
}

// The first columns of an owner's table of stylists. Its rows need the fields `stylist` and
// `email`.
pub fn stylist_columns(filter_by_email: Bool = false) -> List<Column> {
  [
    column("stylist", "Stylist", cell_class: "wrap"),
    column("email", "Email", filter: filter_by_email),
  ]
}
