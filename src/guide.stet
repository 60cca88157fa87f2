// The guide as it's read, which is all that visitors can ask for.
import server/backend { User }
import ./state { State }

// The newest year comes first.
export query years(_user: User?, db: State) -> List<Int> by anyone {
  db.published.all().reversed().keys()
}
