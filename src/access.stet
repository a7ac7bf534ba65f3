// Who may see and do what. An export that takes `Staff` is for the owner alone, and any other asks
// these functions, and doesn't test the user itself.
import server/backend { User }
import ./roles { Role }

pub fn role_of(user: User) -> Role { roles.with_rank(user.role) }
