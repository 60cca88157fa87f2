// An example's wording in each year. A year has the usual wording unless `State.wordings` has
// another for it. A fixed year is only given its own copy when the usual wording changes.
import server/backend { User }
import server/private_rows { Private }
import ../share/wording { Wording }
import ./access
import ./facts
import ./state { Edition, Example, OwnWording, State, office }

pub fn in_year(db: State, user: User?, year: Int, number: Int, example: Example) -> Wording {
  claim if facts.is_published(db, year) or facts.is_staff(user) {
    result == facts.wording_in(db, year, number, example)
  }

  access.own_wording(db, user, year, number) else example.wording
}

// Whether the example is in this year, and misses the point that it has there.
pub fn misses(
  db: State,
  user: User,
  year: Int,
  edition: Edition,
  number: Int,
  example: Example,
) -> Bool {
  claim if facts.is_staff(user) {
    result == facts.is_a_miss(db, year, edition, number, example)
  }

  purpose = access.own_wording(db, user, year, number)?.purpose else example.wording.purpose
  example.span.has(year) and not edition.suits(number, example, purpose)
}

// Those that differ from the usual wording, by year.
pub fn special_by_year(db: State, user: User, number: Int, usual: Wording) -> Map<Int, Wording> {
  proved require facts.is_staff(user)
  claim every year: Int {
    result.get(year) == facts.special_wording(db, year, number, usual)
  }

  var found = Map<Int, Wording>()
  for year in access.years(db, user) {
    if access.own_wording(db, user, year, number) is some(own) and own != usual {
      found[year] = own
    }
  }

  found
}

// For an example whose usual wording is about to stop being `usual`.
pub fn keep_in_fixed_years(edit db: State, user: User, number: Int, usual: Wording) {
  for (year, edition) in access.editions(db, user) {
    if edition.fixed.has(number) and access.own_wording(db, user, year, number) is none {
      db.wordings.put((year, number), Private(office, OwnWording { wording: usual }))
    }
  }
}

// For an example that's being deleted.
pub fn forget(edit db: State, user: User, number: Int) {
  for year in access.years(db, user) { db.wordings.remove((year, number)) }
}
