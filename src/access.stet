// Who may see and do what. Queries and mutations ask these functions, and don't test the user
// themselves.
import server/backend { User }
import ./roles
import ./roles { Role }

pub type Right = see_drafts | write_examples | change_rates | manage_people

// The first row that matches wins.
table has_right(role: Role, right: Right) -> Bool {
  :reader    | _               => false
  _          | :see_drafts     => true
  :writer    | :write_examples => true
  :technical | :change_rates   => true
  :admin     | :manage_people  => true
  _          | _               => false
}

// A visitor is none.
pub fn may(user: User?, right: Right) -> Bool {
  user is some(known) and has_right(roles.with_rank(known.role), right)
}
