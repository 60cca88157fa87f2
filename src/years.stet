// Technical staff start each year as a draft, and publish it when its rates are settled.
import calls { Edit, Seen }
import fields
import server/backend { Now, Tx, User }
import server/private_rows { Private }
import ../share/bands { Rates }
import ../share/tax_year { TaxYear }
import ./access
import ./corrections
import ./facts
import ./fixing
import ./history
import ./losses { Loss }
import ./state { Edition, State, office }

// `revision` is the number of entries in its history, so it shows a change that has been undone.
pub data Year { key year: Int, is_draft: Bool, rates: Rates, revision: Int }

pub Year is fields.Fields

// What the form for a new year begins with. `latest` is the newest published year.
pub data Proposal { year: Int, latest: Year? }

fn shown(db: State, year: Int, edition: Edition) -> Year {
  Year {
    year,
    is_draft: not db.published.has(year),
    rates: edition.rates,
    revision: db.history.count_under(year),
  }
}

// The newest year comes first.
export query list(user: User, db: State) -> List<Year> {
  claim if succeeds {
    every it in result { is_saved(db, it) }
  }

  claim if succeeds {
    every year: Int {
      if facts.edition(db, year) is not none {
        any it in result { it.year == year }
      }
    }
  }

  access.permit(user, :see_drafts)
  access.editions(db, user).map(((year, edition)) => shown(db, year, edition))
}

export query one(user: User, db: State, year: Int) -> Year {
  claim succeeds == (facts.is_staff(user) and facts.edition(db, year) is not none)
  claim if succeeds { result.year == year and is_saved(db, result) }

  access.permit(user, :see_drafts)
  shown(db, year, access.edition(db, user, year))
}

export query propose(user: User, db: State, now: Now) -> Proposal {
  access.permit(user, :change_rates)
  years = list(user, db)
  Proposal {
    year: if years.first() is some(newest) { newest.year + 1 } else { tax_year.containing(now) },
    latest: years.first_where(year => not year.is_draft),
  }
}

export mutation start(
  user: User,
  edit db: State,
  edit tx: Tx,
  year: TaxYear,
  rates: Rates,
) -> TaxYear {
  spec is_new = not facts.is_published(old db, year) and (old db).drafts.row(year) is none
  claim succeeds == (facts.has_role(user, :technical) and is_new)
  claim if succeeds { facts.draft(db, year)?.rates == rates }
  claim facts.only_year_changed(old db, db, year) and identical(db.published, (old db).published)

  access.permit(user, :change_rates)
  if db.published.has(year) or db.drafts.has(year) {
    fail calls.invalid("{tax_year.label(year)} has already been started.", field: "year")
  }

  // Examples that were mended stay mended, but an income that was merely fixed isn't copied. Nor
  // are a draft's, since this year might be published before that one.
  incomes = latest_published_before(db, year)?.incomes else Map()
  db.drafts.insert(year, Private(office, Edition { rates, incomes }))
  history.record(edit db, edit tx, year, :started, rates)
  year
}

fn latest_published_before(db: State, year: Int) -> Edition? {
  db.published.get(try db.published.all().before(year).keys().max())
}

export mutation save(
  user: User,
  edit db: State,
  edit tx: Tx,
  year: Int,
  change: Edit<Rates>,
) -> Rates {
  spec sent = change.stand_in()
  claim succeeds == (facts.has_role(user, :technical) and has_row(old db, year, true, sent.was))
  claim if succeeds {
    facts.draft(old db, year) is some(was)
      and facts.draft(db, year) == Edition { ..was, rates: sent.now }
  }

  claim facts.only_year_changed(old db, db, year) and identical(db.published, (old db).published)

  access.permit(user, :change_rates)
  if db.published.has(year) {
    fail calls.invalid("This year has been published. Withdraw it to change its rates.")
  }

  edition = access.edition(db, user, year)
  rates = change.over(edition.rates)
  if rates == edition.rates { return rates }
  db.drafts.put(year, Private(office, Edition { ..edition, rates }))
  history.record(edit db, edit tx, year, :changed, rates)
  rates
}

export mutation publish(user: User, edit db: State, edit tx: Tx, seen: Seen<Year>) {
  spec its_year = seen.value.year
  claim succeeds == (is_up_to_date(old db, user, seen.value) and seen.value.is_draft)
  claim if succeeds {
    facts.year_fixes_all_examples(
      db,
      its_year,
      facts.draft(old db, its_year),
      db.published.row(its_year),
    )
  }

  claim facts.only_year_changed(old db, db, its_year)

  (year, edition) = to_decide_on(db, user, seen)
  if db.published.has(year) { fail calls.invalid("This year is already published.") }
  db.drafts.remove(year)
  db.published.insert(year, fixing.with_incomes_fixed(db, year, edition))
  corrections.record_if_reissued(edit db, tx, user, year)
  corrections.record_comparison(edit db, tx, year)
  history.record(edit db, edit tx, year, :published, edition.rates)
}

// Makes a published year a draft again, so that a mistake in it can be put right.
export mutation withdraw(user: User, edit db: State, edit tx: Tx, seen: Seen<Year>) {
  spec its_year = seen.value.year
  claim succeeds == (is_up_to_date(old db, user, seen.value) and not seen.value.is_draft)
  claim if succeeds {
    not facts.is_published(db, its_year)
      and facts.draft(db, its_year) == (old db).published.row(its_year)
  }

  claim facts.only_year_changed(old db, db, its_year)

  (year, edition) = to_decide_on(db, user, seen)
  if not db.published.has(year) { fail calls.invalid("This year is already a draft.") }
  db.published.remove(year)
  db.drafts.insert(year, Private(office, edition))
  corrections.record_comparison(edit db, tx, year)
  history.record(edit db, edit tx, year, :withdrew, edition.rates)
}

// `told` is what the user was warned would be lost. Deleting is never urgent, so it's the one thing
// here that a writer's change can stop.
export mutation delete(
  user: User,
  edit db: State,
  edit tx: Tx,
  seen: Seen<Year>,
  told: Loss = Loss {},
) {
  claim succeeds
    == (is_up_to_date(old db, user, seen.value)
      and seen.value.is_draft
      and losses.is_loss_of(old db, seen.value.year, told))
  claim if succeeds { facts.edition(db, seen.value.year) is none }
  claim facts.only_year_changed(old db, db, seen.value.year)

  (year, edition) = to_decide_on(db, user, seen)
  if db.published.has(year) {
    fail calls.invalid("Withdraw this year before you delete it.")
  }

  if losses.of_year(user, db, year) != told {
    fail calls.invalid(
      "Nothing was deleted, because a writer has changed the incomes or wording that would be lost. Press Delete draft again to see what that is now."
    )
  }

  db.drafts.remove(year)
  _ = db.wordings.remove_range(:under(year))
  history.record(edit db, edit tx, year, :deleted, edition.rates)
}

// Refuses if anything has been done to the year's rates or its status since the user saw them.
fn to_decide_on(db: State, user: User, seen: Seen<Year>) -> (Int, Edition) {
  access.permit(user, :change_rates)
  year = seen.value.year
  edition = access.edition(db, user, year)
  seen.check_unchanged(shown(db, year, edition))
  (year, edition)
}

// Whether the user is one of the technical staff, and has seen the latest that was done to the
// year.
spec fn is_up_to_date(db: State, user: User, saw: Year) -> Bool {
  facts.has_role(user, :technical) and is_saved(db, saw)
}

spec fn is_saved(db: State, it: Year) -> Bool {
  has_row(db, it.year, it.is_draft, it.rates) and it.revision == db.history.count_under(it.year)
}

spec fn has_row(db: State, year: Int, is_draft: Bool, rates: Rates) -> Bool {
  facts.edition(db, year)?.rates == rates and is_draft == not facts.is_published(db, year)
}
