// An example's income in each year. Choosing an income for a year mends the example there,
// without breaking it in other years or hinting to visitors at where a draft's limits are.
import calls { Seen }
import server/backend { Tx, User }
import server/private_rows { Private }
import ../share/bands { Scale }
import ../share/correction { Notice }
import ../share/figures { Income, dollars }
import ../share/purpose { Purpose }
import ../share/tax_year
import ../share/wording { Version }
import ./access
import ./corrections
import ./example_years { Placement, Setting, place, placement_due }
import ./facts
import ./state { Edition, Example, State, office }
import ./wordings

// The newest year comes first.
export query by_year(user: User, db: State, number: Int) -> List<Placement> {
  // It has every year, each with its own bands and income.
  claim if succeeds {
    db.examples.row(number) is some(saved) and every it in result {
      facts.edition(db, it.year) is some(in_year)
        and it == placement_due(db, number, saved, it.year, in_year)
    }
  }

  claim if succeeds {
    every year: Int {
      if facts.edition(db, year) is not none {
        any it in result { it.year == year }
      }
    }
  }

  example = access.example(db, user, number, :see_drafts)
  access.editions(db, user)
    .map(((year, edition)) => place(db, user, number, example, year, edition))
}

// This is about wording too, but a call's address has its file's name, so it has to be exported
// here.
export query settings(user: User, db: State, number: Int?) -> List<Setting> {
  claim if succeeds { example_years.are_settings_of(db, number, result) }

  example_years.settings_of(db, user, number)
}

pub fn special_by_year(db: State, user: User, number: Int, usual: Income) -> Map<Int, Income> {
  claim if facts.office_owns_drafts(db) { succeeds }
  claim if succeeds and facts.is_staff(user) {
    every year: Int {
      result.get(year) == facts.special_income(db, year, number, usual)
    }
  }

  var found = Map<Int, Income>()
  for (year, edition) in access.editions(db, user) {
    if special_in(edition, number, usual) is some(special) { found[year] = special }
  }

  found
}

fn special_in(edition: Edition, number: Int, usual: Income) -> Income? {
  own = try edition.own_income(number)
  if own != usual or edition.incomes.has(number) { own } else { none }
}

// Setting the usual income makes the year follow that again, unless its income is fixed.
export mutation set(
  user: User,
  edit db: State,
  edit tx: Tx,
  seen: Seen<Placement>,
  income: Income,
  notice: Notice? = none,
) {
  spec saw = seen.value
  claim succeeds
    == (is_up_to_date(old db, user, saw)
      and saw.purpose.is_shown_by(saw.scale, income)
      and tells_of_income(old db, notice, saw, income))
  claim if succeeds {
    is_mended(old db, db, saw.year, saw.number, saw.usual_income, income)
      and corrections.were_made(old db, db, tx, saw.number, notice)
  }

  claim facts.only_year_changed(old db, db, saw.year) and identical(db.wordings, (old db).wordings)

  (number, year) = (seen.value.number, seen.value.year)
  example = access.example(db, user, number, :write_examples)
  edition = access.edition(db, user, year)
  placement = place(db, user, number, example, year, edition)
  seen.check_unchanged(placement)
  check_would_work(placement.purpose, year, placement.scale, income)
  before = corrections.readings(db, number)
  choose(edit db, year, edition, number, example, income)
  corrections.record(edit db, tx, number, before, notice)
}

pub fn choose(
  edit db: State,
  year: Int,
  take edition: Edition,
  number: Int,
  example: Example,
  income: Income,
) {
  if income == example.usual_income {
    _ = edition.incomes.swap_remove(number)
  } else {
    edition.incomes[number] = income
  }

  if edition.fixed.has(number) { edition.fixed[number] = income }
  save_edition(edit db, year, edition)
}

// Whether the user is a writer, and the example still stands in that year as they saw it.
spec fn is_up_to_date(db: State, user: User, saw: Placement) -> Bool {
  facts.has_role(user, :writer)
    and db.examples.row(saw.number) is some(example)
    and facts.edition(db, saw.year) is some(edition)
    and saw == placement_due(db, saw.number, example, saw.year, edition)
}

spec fn tells_of_income(db: State, notice: Notice?, saw: Placement, income: Income) -> Bool {
  example = db.examples.row(saw.number) else return false
  version = Version { wording: facts.wording_in(db, saw.year, saw.number, example), income }
  corrections.tells_of_version(db, notice, saw.year, saw.number, version)
}

// Whether the year has taken the income that was asked for, and is otherwise as it was.
pub spec fn is_mended(
  before: State,
  after: State,
  year: Int,
  number: Int,
  usual: Income,
  income: Income,
) -> Bool {
  was = facts.edition(before, year) else return false
  now = facts.edition(after, year) else return false
  now.rates == was.rates
    and facts.is_published(after, year) == facts.is_published(before, year)
    and now.incomes.get(number) == (if income == usual { none } else { some(income) })
    and now.fixed.get(number) == (if was.fixed.has(number) { some(income) } else { none })
    and every other: Int { other == number or is_same_for(other, was, now) }
}

spec fn is_same_for(number: Int, was: Edition, now: Edition) -> Bool {
  now.incomes.get(number) == was.incomes.get(number)
    and now.fixed.get(number) == was.fixed.get(number)
}

pub fn check_would_work(purpose: Purpose, year: Int, scale: Scale, income: Income) {
  claim succeeds == purpose.is_shown_by(scale, income)

  if purpose.is_met(scale, income) { return }
  label = tax_year.label(year)
  range = purpose.incomes(scale)
    else fail calls.invalid("No income would make this point in {label}.", field: "income")
  fail calls.invalid(
    "{dollars(income)} wouldn't make the point. In {label} it takes {range.phrase()}.",
    field: "income",
  )
}

// For an example that's being deleted.
pub fn forget(edit db: State, user: User, number: Int) {
  proved require facts.is_staff(user)
  claim if facts.office_owns_drafts(old db) { succeeds }
  claim if succeeds {
    every year: Int { facts.own_income(db, year, number) is none }
  }

  claim every year: Int { loses_at_most_in(old db, db, year, number) }

  years = access.years(db, user)
  for done, year in years {
    invariant every other: Int {
      if facts.own_income(db, other, number) is not none { years[done..].has(other) }
    }

    invariant every other: Int { loses_at_most_in(old db, db, other, number) }

    forget_in(edit db, user, year, number)
  }
}

fn forget_in(edit db: State, user: User, year: Int, number: Int) {
  claim succeeds == facts.may_see(old db, user, year)
  claim if succeeds { facts.own_income(db, year, number) is none }
  claim loses_at_most_in(old db, db, year, number) and facts.only_year_changed(old db, db, year)

  var edition = access.edition(db, user, year)
  if edition.own_income(number) is none { return }
  _ = edition.incomes.swap_remove(number)
  _ = edition.fixed.swap_remove(number)
  save_edition(edit db, year, edition)
}

// Whether a year is as it was, except that it may have lost this example's income.
pub spec fn loses_at_most_in(before: State, after: State, year: Int, number: Int) -> Bool {
  loses_at_most(number, before.published.row(year), after.published.row(year))
    and loses_at_most(number, facts.draft(before, year), facts.draft(after, year))
    and (facts.draft(before, year) is not none
      or identical(after.drafts.row(year), before.drafts.row(year)))
}

spec fn loses_at_most(number: Int, was: Edition?, now: Edition?) -> Bool {
  (some(earlier), some(later)) = (was, now) else return was is none and now is none
  later.rates == earlier.rates and every other: Int {
    is_same_for(other, earlier, later)
      or (other == number and not later.incomes.has(other) and not later.fixed.has(other))
  }
}

fn save_edition(edit db: State, year: Int, take edition: Edition) {
  if db.published.has(year) {
    db.published.put(year, edition)
  } else {
    db.drafts.put(year, Private(office, edition))
  }
}
