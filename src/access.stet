// Who may see and do what. An export that takes `Staff` is for the owner alone, and any other asks
// these functions, and doesn't test the user itself.
import server/backend { Staff, User }
import server/private_rows { Private }
import ./roles { Role }

pub fn role_of(user: User) -> Role { roles.with_rank(user.role) }

// The owner may read any row. Only the server can make a `Staff`, from an owner's session.
pub fn as_owner<T>(_staff: Staff, stored: Private<T>) -> read T {
  from stored

  stored.read(private_rows.read_as(stored.owner)) else never
}
