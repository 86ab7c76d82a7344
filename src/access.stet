// Who may see and do what. Queries and mutations get their rows from these functions, and don't
// test the user themselves. What's only for administrators takes `Staff`, which the server checks.
import server/backend { User }
import ./roles
import ./roles { Role }

pub fn role_of(user: User) -> Role { roles.with_rank(user.role) }
