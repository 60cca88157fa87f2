// Who may see and do what. Queries and mutations ask these functions, and don't test the user
// themselves.
import calls
import server/backend { User }
import server/private_rows { Private }
import ../share/wording { Wording }
import ./facts
import ./roles
import ./roles { Role }
import ./state { Edition, Event, Example, State, office }

pub table Right  | refusal: Str {
  see_drafts     | "Only the office's staff can see that."
  write_examples | "Only writers can change examples."
  change_rates   | "Only technical staff can change rates."
  manage_people  | "Only admins can manage accounts."
}

// The first row that matches wins.
table has_right(role: Role, right: Right) -> Bool {
  :reader    | _               => false
  _          | :see_drafts     => true
  :writer    | :write_examples => true
  :technical | :change_rates   => true
  :admin     | :manage_people  => true
  _          | _               => false
}

// A visitor is none.
pub fn may(user: User?, right: Right) -> Bool {
  claim if user is none { not result }

  user is some(known) and has_right(roles.with_rank(known.role), right)
}

pub fn permit(user: User, right: Right) {
  if not may(user, right) { fail calls.forbidden(right.refusal) }
}

// This and `stored_wording` are the only ways for a query or a mutation to look inside a private
// row.
pub fn open<T>(user: User?, stored: Private<T>) -> read T? {
  from stored

  claim if result is not none { may(user, :see_drafts) }

  if not may(user, :see_drafts) { return none }
  stored.read(private_rows.read_as(office))
}

// ## Years

// The years that the user may know of, with the newest first.
pub fn years(db: State, user: User?) -> List<Int> {
  claim every year: Int {
    result.has(year)
      == (facts.is_published(db, year)
        or (facts.is_staff(user) and db.drafts.row(year) is not none))
  }

  claim every b in 0..result.size {
    every a in 0..b { result[a] >= result[b] }
  }

  var known = db.published.all().keys()
  if may(user, :see_drafts) { known.append(db.drafts.all().keys()) }
  known.sorted().reversed()
}

// To someone who may not see it, a draft is just like a year that doesn't exist.
pub fn edition(db: State, user: User?, year: Int) -> Edition {
  if db.published.get(year) is some(published) { return published }
  if db.drafts.get(year) is some(stored) and open(user, stored) is some(draft) { return draft }
  fail calls.not_found("That tax year isn't in the guide.")
}

// Each year that the user may see, with the newest first.
pub fn editions(db: State, user: User) -> List<(Int, Edition)> {
  claim if facts.office_owns_drafts(db) { succeeds }
  claim if succeeds {
    every (year, found) in result { identical(facts.edition(db, year), some(found)) }
  }

  claim if succeeds {
    every year: Int {
      if facts.may_see(db, user, year) {
        any (listed, _) in result { listed == year }
      }
    }
  }

  years(db, user).map(year => (year, edition(db, user, year)))
}

pub fn history(db: State, user: User, year: Int) -> List<Event> {
  claim if succeeds {
    every event in result {
      any key: (Int, Text) { key.0 == year and facts.event(db, key) == event }
    }
  }

  permit(user, :see_drafts)
  rows = db.history.all().under(year).values()
  prove every row in rows {
    any key: (Int, Text) { key.0 == year and identical(db.history.row(key), some(row)) }
  }

  rows.filter_map(stored => copy open(user, stored))
}

// ## Examples

pub fn example(db: State, user: User, number: Int, right: Right) -> Example {
  permit(user, right)
  db.examples.get(number)
    else fail calls.not_found("There's no such example. It may have been deleted.")
}

// Every example with its number, whether or not it's published.
pub fn examples(db: State, user: User) -> List<(Int, Example)> {
  permit(user, :see_drafts)
  db.examples.all().to_list()
}

// The wording that's stored for an example in a year, if any. Only staff get a draft's.
pub fn stored_wording(db: State, user: User?, year: Int, number: Int) -> Wording? {
  spec may_see = facts.is_published(db, year) or facts.is_staff(user)
  claim result == (if may_see { facts.stored_wording(db, year, number) } else { none })

  stored = try db.wordings.get((year, number))
  if not db.published.has(year) and not may(user, :see_drafts) { return none }
  stored.read(private_rows.read_as(office))?.wording
}
