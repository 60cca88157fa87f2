// The questions that `State.rules` asks about a change, given the State before and after it.
// They're in the same order as there, under the numbers of the rules in NOTES.md.
import server/private_rows { Private, Reader }
import server/saved_state { Tx }
import server/store
import ../share/bands { Rates }
import ../share/correction { Amendment, What }
import ../share/figures { Income }
import ../share/wording { Version }
import ./facts
import ./state { Action, Edition, Event, Example, Particulars, State, office }

pub type Examples = store.Table<Int, Example>

// ## Rules with no number: examples that are added or deleted

pub fn numbers_are_never_reused(before: State, after: State) -> Bool {
  (last_before, last_after) = (before.last_example_number, after.last_example_number)
  last_before <= last_after and after.examples.all_changes(before.examples, (number, was, _) => {
    was is not none or last_before < number <= last_after
  })
}

pub fn deleted_examples_leave_no_income(before: State, after: State, reader: Reader) -> Bool {
  after.examples.all_changes(before.examples, (number, _, now) => {
    now is not none or no_year_has_income(after, reader, number)
  })
}

fn no_year_has_income(db: State, reader: Reader, number: Int) -> Bool {
  not db.published.all().keys().any(year => has_income(db, reader, year, number))
    and not db.drafts.all().keys().any(year => has_income(db, reader, year, number))
}

fn has_income(db: State, reader: Reader, year: Int, number: Int) -> Bool {
  edition = db.published.get(year) else opened(db.drafts.get(year), reader) else return false
  edition.own_income(number) is not none
}

// So a year that's started again has no wording of its own, and nothing is left of a deleted
// example.
pub fn wordings_have_a_year_and_an_example(before: State, after: State) -> Bool {
  by_wording = after.wordings.all_changes(before.wordings, ((year, number), _, now) => {
    now is none or (has_year(after, year) and after.examples.has(number))
  })

  by_year = after.drafts.all_changes(before.drafts, (year, _, _) => {
    has_year(after, year) or after.wordings.count_under(year) == 0
  })

  by_example = after.examples.all_changes(before.examples, (number, _, now) => {
    now is not none or no_year_has_wording(after, number)
  })

  by_wording and by_year and by_example
}

fn no_year_has_wording(db: State, number: Int) -> Bool {
  not db.published.all().keys().any(year => db.wordings.has((year, number)))
    and not db.drafts.all().keys().any(year => db.wordings.has((year, number)))
}

// ## Rule 4: only technical staff change rates

// Starting, publishing, withdrawing or deleting a year counts as changing its rates.
pub fn rates_are_unchanged(before: State, after: State, reader: Reader) -> Bool {
  all_edition_changes(before, after, reader, (_, was, now) => was?.rates == now?.rates)
}

// ## Rule 5: a draft's figures stay in their year

// A withdrawn year keeps all that it had. A new one has the incomes of the latest published year
// before it, and so none of a draft's. None of them is fixed yet.
pub fn drafts_begin_from_published(before: State, after: State, reader: Reader) -> Bool {
  after.drafts.all_changes(before.drafts, (year, was, now) => {
    (none, some(draft)) = (was, opened(now, reader)) else return true
    if before.published.get(year) is some(withdrawn) { return draft == withdrawn }
    if not draft.fixed.is_empty() { return false }
    previous = before.published.all().before(year).keys().max() else return draft.incomes.is_empty()
    draft.incomes == before.published.get(previous)?.incomes
  })
}

// So a year can't be given another's incomes in bulk.
pub fn incomes_are_set_singly(before: State, after: State, reader: Reader) -> Bool {
  all_edition_changes(before, after, reader, (year, was, now) => {
    (some(earlier), some(later)) = (was, now) else return true
    later.incomes.all((number, income) => {
      if earlier.incomes.get(number) == income { return true }
      makes_its_point(after, reader, year, later, number)
        and later.incomes.all(
          (other, chosen) => other == number or earlier.incomes.get(other) == chosen
        )
    })
  })
}

// A change to a year leaves the other years and the examples alone, so it can't carry a draft's
// figures there. Fixing incomes, or clearing a deleted example's, doesn't count, since that gives
// no example a new figure.
pub fn years_change_alone(before: State, after: State, reader: Reader) -> Bool {
  all_edition_changes(before, after, reader, (year, was, now) => {
    differs_only_by_fixing(after.examples, was, now)
      or differs_only_by_deleting(after, was, now)
      or (after.examples.all_changes(before.examples, (_, _, _) => false)
        and all_edition_changes(before, after, reader, (other, _, _) => other == year))
  })
}

// Whether a year is as it was, but for the incomes of examples that have been deleted.
fn differs_only_by_deleting(after: State, was: Edition?, now: Edition?) -> Bool {
  (some(earlier), some(later)) = (was, now) else return false
  earlier.rates == later.rates
    and only_loses_deleted(after, earlier.incomes, later.incomes)
    and only_loses_deleted(after, earlier.fixed, later.fixed)
}

fn only_loses_deleted(after: State, earlier: Map<Int, Income>, later: Map<Int, Income>) -> Bool {
  later.all((number, income) => earlier.get(number) == income)
    and earlier.all((number, _) => later.has(number) or not after.examples.has(number))
}

// ## Rule 7: what's published is the draft

pub fn years_are_published_as_drafted(before: State, after: State, reader: Reader) -> Bool {
  after.published.all_changes(before.published, (year, was, now) => match (was, now) {
    (none, some(_)) =>
      differs_only_by_fixing(before.examples, opened(before.drafts.get(year), reader), now)
    (some(earlier), some(later)) => earlier.rates == later.rates
    (_, none) => true
  })
}

// ## Rule 8: the history

pub fn rate_changes_are_recorded(before: State, after: State, reader: Reader) -> Bool {
  all_edition_changes(before, after, reader, (year, was, now) => {
    was?.rates == now?.rates or after.history.count_under(year) > before.history.count_under(year)
  })
}

// A new entry says who did what and when, and is the only one that the change adds to its year.
pub fn new_entries_are_true(before: State, after: State, reader: Reader, tx: Tx) -> Bool {
  after.history.all_changes(before.history, ((year, _), was, now) => {
    (none, some(entry)) = (was, now) else return true
    (action, rates) = what_happened(before, after, reader, year) else return false
    entry.read(reader) == Event { at: tx.now, user_id: tx.user_id, action, rates }
      and after.history.count_under(year) == before.history.count_under(year) + 1
  })
}

// Returns none if the year's rates and status are as they were, or no action would explain them.
fn what_happened(before: State, after: State, reader: Reader, year: Int) -> (Action, Rates)? {
  published = (before.published.get(year), after.published.get(year))
  drafts = (opened(before.drafts.get(year), reader), opened(after.drafts.get(year), reader))
  match (published, drafts) {
    ((none, some(now)), _) => (:published, now.rates)
    ((some(_), none), (_, some(now))) => (:withdrew, now.rates)
    (_, (none, some(now))) => (:started, now.rates)
    (_, (some(was), some(now))) if was.rates != now.rates => (:changed, now.rates)
    (_, (some(was), none)) => (:deleted, was.rates)
    else => none
  }
}

// ## Rule 9: only writers change examples

// This includes their incomes and wording for each year, though incomes may come and go with a
// whole year, and wording may go with one.
pub fn examples_are_unchanged(before: State, after: State, reader: Reader) -> Bool {
  same_incomes = all_edition_changes(before, after, reader, (_, was, now) => {
    (some(earlier), some(later)) = (was, now) else return true
    keeps_all_incomes(before.examples, earlier, later)
  })

  same_wordings = after.wordings.all_changes(before.wordings, ((year, _), _, now) => {
    now is none and not has_year(after, year)
  })

  same_incomes and same_wordings and after.examples.all_changes(before.examples, (_, _, _) => false)
}

// ## Rule 11: fixed incomes

// Whichever of a year and an example is published second fixes the example's income in that year.
// So does moving a published example's first or last year to take it in.
pub fn publishing_fixes_incomes(before: State, after: State) -> Bool {
  by_year = after.published.all_changes(before.published, (year, was, now) => {
    (none, some(edition)) = (was, now) else return true
    after.examples.all()
      .to_list()
      .all(((number, example)) => not example.is_published_in(year) or edition.fixed.has(number))
  })

  by_example = after.examples.all_changes(before.examples, (number, was, now) => {
    after.published.all().keys().all(year => {
      goes_out(was, year) or not goes_out(now, year) or is_fixed_in(after, year, number)
    })
  })

  by_year and by_example
}

fn goes_out(example: Example?, year: Int) -> Bool {
  example is some(it) and it.is_published_in(year)
}

fn is_fixed_in(db: State, year: Int, number: Int) -> Bool {
  db.published.get(year) is some(edition) and edition.fixed.has(number)
}

// An income is fixed at what it was, and stays fixed while its example exists. Only a choice of
// that one income can change it. Rules 5 and 7 cover a year that's being published or withdrawn.
pub fn fixed_incomes_stay(before: State, after: State, reader: Reader) -> Bool {
  all_edition_changes(before, after, reader, (year, was, now) => {
    (some(earlier), some(later)) = (was, now) else return true
    earlier.fixed.all((number, _) => later.fixed.has(number) or not after.examples.has(number))
      and later.fixed.all((number, _) => {
        keeps_income(after.examples, earlier, later, number)
          or (makes_its_point(after, reader, year, later, number)
            and is_one_choice(earlier, later, number))
      })
  })
}

fn is_one_choice(earlier: Edition, later: Edition, number: Int) -> Bool {
  later.fixed.all((other, _) => {
    other == number or later.own_income(other) == earlier.own_income(other)
  })
}

// ## Rule 13: corrections

// Besides its rates, which can't change, a published year's examples are just what these three
// tables give.
pub fn readings_change_with_a_correction(before: State, after: State, reader: Reader) -> Bool {
  by_example = after.examples.all_changes(before.examples, (number, _, _) => {
    after.published.all()
      .keys()
      .all(year => is_same_or_corrected(before, after, reader, year, number))
  })

  by_wording = after.wordings.all_changes(before.wordings, ((year, number), _, _) => {
    is_same_or_corrected(before, after, reader, year, number)
  })

  by_income = after.published.all_changes(before.published, (year, was, now) => {
    (some(earlier), some(later)) = (was, now) else return true
    after.examples.all().keys().all(number => {
      earlier.own_income(number) == later.own_income(number)
        or is_same_or_corrected(before, after, reader, year, number)
    })
  })

  by_example and by_wording and by_income
}

fn is_same_or_corrected(
  before: State,
  after: State,
  reader: Reader,
  year: Int,
  number: Int,
) -> Bool {
  if not before.published.has(year) or not after.published.has(year) { return true }
  reading(before, reader, year, number) == reading(after, reader, year, number)
    or (added_to(before, after, year) is some(:amended(it)) and it.number == number)
}

// The correction that the change gave this year, if any.
fn added_to(before: State, after: State, year: Int) -> What? {
  key = (year, before.corrections.count_under(year))
  if before.corrections.has(key) { none } else { after.corrections.get(key)?.what }
}

// Visitors get the comparison just while the year before is published, and its rates can't change
// then.
pub fn comparisons_change_with_a_correction(before: State, after: State) -> Bool {
  after.published.all_changes(before.published, (year, _, _) => {
    next = year.checked_add(1) else return true
    due = comparison_change(before, after, next) else return true
    added_to(before, after, next) == due
  })
}

// What the change did to the comparison in a year that stayed published, if anything.
fn comparison_change(before: State, after: State, year: Int) -> What? {
  if not before.published.has(year) or not after.published.has(year) { return none }
  previous = try year.checked_sub(1)
  match (before.published.has(previous), after.published.has(previous)) {
    (false, true) => :comparison_added
    (true, false) => :comparison_removed
    else => none
  }
}

pub fn reissues_are_corrections(before: State, after: State, reader: Reader) -> Bool {
  after.published.all_changes(before.published, (year, _, _) => {
    not is_reissued(before, after, reader, year) or added_to(before, after, year) is some(:reissued)
  })
}

fn is_reissued(before: State, after: State, reader: Reader, year: Int) -> Bool {
  not before.published.has(year)
    and after.published.has(year)
    and has_been_published(before, reader, year)
}

fn has_been_published(db: State, reader: Reader, year: Int) -> Bool {
  claim if reader.owner == office { result == facts.has_been_published(db, year) }

  rows = db.history.all().under(year).values()
  prove every row in rows {
    any key: (Int, Text) { key.0 == year and identical(db.history.row(key), some(row)) }
  }

  rows.any(row => row.read(reader)?.action is some(:published))
}

// A new correction says who did what and when, and is the only one that the change adds to its
// year.
pub fn new_corrections_are_true(before: State, after: State, reader: Reader, tx: Tx) -> Bool {
  after.corrections.all_changes(before.corrections, ((year, position), was, now) => {
    (none, some(correction)) = (was, now) else return true
    particulars = correction.particulars.read(reader) else return false
    position == before.corrections.count_under(year)
      and correction.at == tx.now
      and particulars.user_id == tx.user_id
      and match correction.what {
        :reissued => is_reissued(before, after, reader, year)
          and particulars.was is none
          and particulars.now is none
        :amended(it) => particulars.was == reading(before, reader, year, it.number)
          and particulars.now == reading(after, reader, year, it.number)
          and describes(it, particulars)
        :comparison_added | :comparison_removed => comparison_change(before, after, year)
            == correction.what
          and particulars.was is none
          and particulars.now is none
      }
  })
}

fn describes(amendment: Amendment, particulars: Particulars) -> Bool {
  Amendment { title, change, .. } = amendment
  match (particulars.was, particulars.now) {
    (none, some(now)) => change is :added and title == now.wording.title
    (some(was), some(now)) => change is :changed and title == now.wording.title and was != now
    (some(was), none) => change is :removed and title == was.wording.title
    (none, none) => false
  }
}

// What visitors read of an example in a year, if anything.
fn reading(db: State, reader: Reader, year: Int, number: Int) -> Version? {
  claim if reader.owner == office { result == facts.reading(db, year, number) }

  (edition, example) = (try db.published.get(year), try db.examples.get(number))
  wording = opened(db.wordings.get((year, number)), reader)?.wording else example.wording
  if not example.is_published_in(year) or not edition.suits(number, example, wording.purpose) {
    return none
  }

  Version { wording, income: edition.income_of(number, example) }
}

// ## For `State.invariants`

// Only a row that's added can break this.
pub fn years_have_one_status(before: State, after: State) -> Bool {
  State { published, drafts, .. } = after
  not_drafts = published.all_changes(before.published, (year, was, _) => {
    was is not none or not drafts.has(year)
  })

  not_published = drafts.all_changes(before.drafts, (year, was, _) => {
    was is not none or not published.has(year)
  })

  not_drafts and not_published
}

// ## What several rules ask

// Tests each year that was added, edited or removed, whether it's published or a draft.
fn all_edition_changes(
  before: State,
  after: State,
  reader: Reader,
  is_allowed: fn(Int, Edition?, Edition?) -> Bool,
) -> Bool {
  after.published.all_changes(before.published, (year, was, now) => is_allowed(year, was, now))
    and after.drafts.all_changes(before.drafts, (year, was, now) => {
      is_allowed(year, opened(was, reader), opened(now, reader))
    })
}

// Whether a year has the same rates, and gives each example the same income.
pub fn differs_only_by_fixing(examples: Examples, was: Edition?, now: Edition?) -> Bool {
  (some(earlier), some(later)) = (was, now) else return false
  earlier.rates == later.rates and keeps_all_incomes(examples, earlier, later)
}

// More of them may have been fixed.
fn keeps_all_incomes(examples: Examples, earlier: Edition, later: Edition) -> Bool {
  earlier.incomes == later.incomes
    and earlier.fixed.all((number, _) => later.fixed.has(number))
    and later.fixed.all((number, _) => keeps_income(examples, earlier, later, number))
}

// A year that has no income of its own has the usual one in `examples`.
fn keeps_income(examples: Examples, earlier: Edition, later: Edition, number: Int) -> Bool {
  if earlier.own_income(number) is some(own) { return later.own_income(number) == own }
  later.own_income(number) == examples.get(number)?.usual_income
}

fn makes_its_point(db: State, reader: Reader, year: Int, edition: Edition, number: Int) -> Bool {
  example = db.examples.get(number) else return false
  wording = opened(db.wordings.get((year, number)), reader)?.wording else example.wording
  edition.suits(number, example, wording.purpose)
}

fn has_year(db: State, year: Int) -> Bool { db.published.has(year) or db.drafts.has(year) }

fn opened<T: Copy + Owned>(row: Private<T>?, reader: Reader) -> T? { (try row).read(reader) }
