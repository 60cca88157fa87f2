// The guide as it's read, which is all that visitors can ask for.
import server/backend { User }
import ./access
import ./state { State }

// The newest year comes first.
export query years(user: User?, db: State) -> List<Int> by anyone { access.years(db, user) }
