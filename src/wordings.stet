// An example's wording in each year. A year has the usual wording unless `State.wordings` has
// another for it. A fixed year is only given its own copy when the usual wording changes.
import calls { Edit }
import server/backend { Tx, User }
import server/private_rows { Private }
import ../share/correction { Notice }
import ../share/tax_year
import ../share/wording { Version, Wording }
import ./access
import ./corrections
import ./facts
import ./incomes
import ./state { Edition, Example, OwnWording, State, office }

pub fn in_year(db: State, user: User?, year: Int, number: Int, example: Example) -> Wording {
  claim if facts.is_published(db, year) or facts.is_staff(user) {
    result == facts.wording_in(db, year, number, example)
  }

  access.own_wording(db, user, year, number) else example.wording
}

// Whether the example is in this year, and misses the point that it has there.
pub fn misses(
  db: State,
  user: User,
  year: Int,
  edition: Edition,
  number: Int,
  example: Example,
) -> Bool {
  claim if facts.is_staff(user) {
    result == facts.is_a_miss(db, year, edition, number, example)
  }

  purpose = access.own_wording(db, user, year, number)?.purpose else example.wording.purpose
  example.span.has(year) and not edition.suits(number, example, purpose)
}

// Those that differ from the usual wording, by year.
pub fn special_by_year(db: State, user: User, number: Int, usual: Wording) -> Map<Int, Wording> {
  proved require facts.is_staff(user)
  claim every year: Int {
    result.get(year) == facts.special_wording(db, year, number, usual)
  }

  var found = Map<Int, Wording>()
  for year in access.years(db, user) {
    if access.own_wording(db, user, year, number) is some(own) and own != usual {
      found[year] = own
    }
  }

  found
}

// Sets one year's wording and income together.
export mutation set(
  user: User,
  edit db: State,
  edit tx: Tx,
  number: Int,
  year: Int,
  change: Edit<Version>,
  notice: Notice? = none,
) -> Version {
  example = access.example(db, user, number, :write_examples)
  edition = access.edition(db, user, year)
  was = Version {
    wording: in_year(db, user, year, number, example),
    income: edition.income_of(number, example),
  }

  now = change.over(was)
  incomes.check_would_work(now.wording.purpose, year, edition.rates.scale, now.income)
  before = corrections.readings(db, number)
  if now.wording == example.wording {
    db.wordings.remove((year, number))
  } else {
    db.wordings.put((year, number), Private(office, OwnWording { wording: now.wording }))
  }

  // Otherwise mending a word would turn a fixed income into one that new years take over.
  if now.income != was.income {
    incomes.choose(edit db, year, edition, number, example, now.income)
  }

  corrections.record(edit db, edit tx, number, before, notice)
  now
}

// Refuses unless each ticked year is fixed with the wording that the writer saw there, and could
// take `wording` in its place.
pub fn check_ticked(
  db: State,
  user: User,
  number: Int,
  example: Example,
  wording: Wording,
  ticked: Map<Int, Wording>,
) {
  changed =
    ticked.keys().filter(year => fixed_in(db, user, year, number, example) != ticked.get(year))
  if not changed.is_empty() {
    message = "The wording for {tax_year.labels(changed)} has changed since you ticked it. Check it, and save again."
    fail calls.invalid(message).with_code("ticked_year_changed")
  }

  missed = ticked.keys()
    .filter(year => not access.edition(db, user, year).suits(number, example, wording.purpose))
  if not missed.is_empty() {
    fail calls.invalid(
      "This wording would miss its point in {tax_year.labels(missed)}, so nothing was saved."
    )
  }
}

// This is none if the year is gone, or the example isn't fixed in it.
fn fixed_in(db: State, user: User, year: Int, number: Int, example: Example) -> Wording? {
  edition = access.edition(db, user, year) catch _ { return none }
  if edition.fixed.has(number) { in_year(db, user, year, number, example) } else { none }
}

// For an example whose usual wording is going from `was` to `now`. Each fixed year keeps what it
// had, unless it's ticked.
pub fn change_usual(
  edit db: State,
  user: User,
  number: Int,
  was: Wording,
  now: Wording,
  ticked: Map<Int, Wording>,
) {
  for (year, edition) in access.editions(db, user) {
    if ticked.has(year) {
      db.wordings.remove((year, number))
    } else if was != now
        and edition.fixed.has(number)
        and access.own_wording(db, user, year, number) is none {
      db.wordings.put((year, number), Private(office, OwnWording { wording: was }))
    }
  }
}

// For an example that's being deleted.
pub fn forget(edit db: State, user: User, number: Int) {
  for year in access.years(db, user) { db.wordings.remove((year, number)) }
}
