// Proofs that no query gives a draft away.
import server/backend { Now, User }
import ./corrections
import ./examples
import ./guide
import ./history
import ./incomes
import ./losses
import ./review
import ./roles { Role }
import ./state { State }
import ./unread
import ./years

// Swapping every draft and all of the history for any others makes no difference to what a visitor
// or a reader is sent, or to how they're refused. Nothing calls this, but `stet prove` proves it.
pub fn keeps_drafts_hidden(
  edit db: State,
  other: State,
  user: User?,
  now: Now,
  wanted: Int?,
) -> ProofOnly<Bool> fails nothing {
  claim result

  if user is some(known) and known.role != Role.reader.rank() { return proof_only(true) }
  before =
    (outcome(() => guide.years(user, db)), outcome(() => guide.for_year(user, db, now, wanted)))
  db.drafts = copy other.drafts
  db.history = copy other.history
  after =
    (outcome(() => guide.years(user, db)), outcome(() => guide.for_year(user, db, now, wanted)))
  proof_only(identical(before, after))
}

// Nor does any wording, or the lack of one, in a year that isn't published.
pub fn keeps_draft_wording_hidden(
  edit db: State,
  other: State,
  key: (Int, Int),
  user: User?,
  now: Now,
  wanted: Int?,
) -> ProofOnly<Bool> fails nothing {
  claim result

  if user is some(known) and known.role != Role.reader.rank() { return proof_only(true) }
  if db.published.has(key.0) { return proof_only(true) }
  before =
    (outcome(() => guide.years(user, db)), outcome(() => guide.for_year(user, db, now, wanted)))
  spec first = db
  if other.wordings.get(key) is some(row) {
    db.wordings.put(key, row)
  } else {
    db.wordings.remove(key)
  }

  if before.1 is :replied(some(book)) and db.published.get(book.year) is some(edition) {
    proof guide.entries_ignore_other_years(first, db, db.examples.entries(), book.year, edition)
  }

  after =
    (outcome(() => guide.years(user, db)), outcome(() => guide.for_year(user, db, now, wanted)))
  proof_only(identical(before, after))
}

// A reader is signed in, so they can also call the staff's queries. Those tell them nothing either.
pub fn staff_queries_keep_drafts_hidden(
  edit db: State,
  other: State,
  user: User,
  asked: Question,
) -> ProofOnly<Bool> fails nothing {
  claim result

  if user.role != Role.reader.rank() { return proof_only(true) }
  before = outcome(() => ask_staff_query(db, user, asked))
  db.drafts = copy other.drafts
  db.history = copy other.history
  db.wordings = copy other.wordings
  db.corrections = copy other.corrections
  after = outcome(() => ask_staff_query(db, user, asked))
  proof_only(before is :refused(_) and identical(before, after))
}

// Each query about years or examples, other than the guide's. Add a case for each new one.
pub type Question =
  | list_years
  | one_year(Int)
  | propose_year(Now)
  | history_of(Int)
  | deleted_years
  | corrections_of(Int)
  | list_examples
  | one_example(Int)
  | incomes_of(Int)
  | settings_of(Int?)
  | review_of(Int?)
  | miss_counts
  | unread_in(Int)
  | loss_of(Int)

fn ask_staff_query(db: State, user: User, asked: Question) {
  match asked {
    :list_years => _ = years.list(user, db)
    :one_year(year) => _ = years.one(user, db, year)
    :propose_year(now) => _ = years.propose(user, db, now)
    :history_of(year) => _ = history.of_year(user, db, year)
    :deleted_years => _ = history.deleted_years(user, db)
    :corrections_of(year) => _ = corrections.of_year(user, db, year)
    :list_examples => _ = examples.list(user, db)
    :one_example(number) => _ = examples.one(user, db, number)
    :incomes_of(number) => _ = incomes.by_year(user, db, number)
    :settings_of(number) => _ = incomes.settings(user, db, number)
    :review_of(year) => _ = review.for_year(user, db, year)
    :miss_counts => _ = review.miss_counts(user, db)
    :unread_in(year) => _ = unread.in_year(user, db, year)
    :loss_of(year) => _ = losses.of_year(user, db, year)
  }
}

type Outcome<T, E> = replied(T) | refused(E)

fn outcome<T, E>(ask: fn() -> T fails E) -> Outcome<T, E> {
  :replied(ask() catch failure { return :refused(failure) })
}
