// What the saved rows mean. Claims use these and the code doesn't, and they call none of the code's
// helpers, so that one slip can't change both.
import server/backend { User }
import server/private_rows
import ../share/bands { Scale }
import ../share/figures { Income }
import ../share/wording { Version, Wording }
import ./roles { Role }
import ./state { Edition, Event, Example, State, office }

// A visitor is none.
pub spec fn has_role(user: User?, role: Role) -> Bool {
  user is some(known) and known.role == role.rank()
}

pub spec fn is_staff(user: User?) -> Bool {
  has_role(user, :writer) or has_role(user, :technical) or has_role(user, :admin)
}

pub spec fn is_published(db: State, year: Int) -> Bool { db.published.row(year) is not none }

pub spec fn has_year(db: State, year: Int) -> Bool {
  is_published(db, year) or db.drafts.row(year) is not none
}

pub spec fn draft(db: State, year: Int) -> Edition? {
  (try db.drafts.row(year)).read(private_rows.read_as(office))
}

// A year's rates and incomes, whether it's published or a draft.
pub spec fn edition(db: State, year: Int) -> Edition? {
  if db.published.row(year) is some(published) { return published }
  draft(db, year)
}

// A draft with another owner couldn't be opened. `State.invariants` rules that out.
pub spec fn office_owns_drafts(db: State) -> Bool {
  every year: Int {
    if db.drafts.row(year) is some(stored) { stored.owner == office }
  }
}

pub spec fn may_see(db: State, user: User?, year: Int) -> Bool {
  is_published(db, year) or (is_staff(user) and edition(db, year) is not none)
}

// The income that was chosen or fixed for this year, if any.
pub spec fn own_income(db: State, year: Int, number: Int) -> Income? {
  in_year = try edition(db, year)
  if in_year.incomes.has(number) { in_year.incomes.get(number) } else { in_year.fixed.get(number) }
}

// The same, but not if it was merely fixed at what's still the usual income.
pub spec fn special_income(db: State, year: Int, number: Int, usual: Income) -> Income? {
  is_chosen = (try edition(db, year)).incomes.has(number)
  if is_chosen or own_income(db, year, number) != usual {
    own_income(db, year, number)
  } else {
    none
  }
}

pub spec fn income_in(in_year: Edition, number: Int, example: Example) -> Income {
  if in_year.incomes.get(number) is some(chosen) { return chosen }
  if in_year.fixed.get(number) is some(fixed) { fixed } else { example.usual_income }
}

// The row in `State.wordings`, if any.
pub spec fn stored_wording(db: State, year: Int, number: Int) -> Wording? {
  (try db.wordings.row((year, number))).read(private_rows.read_as(office))?.wording
}

pub spec fn wording_in(db: State, year: Int, number: Int, example: Example) -> Wording {
  if stored_wording(db, year, number) is some(stored) { stored } else { example.wording }
}

pub spec fn is_fixed(db: State, year: Int, number: Int) -> Bool {
  edition(db, year) is some(in_year) and in_year.fixed.has(number)
}

// The wording that was chosen or fixed for this year, if any.
pub spec fn own_wording(db: State, year: Int, number: Int, example: Example) -> Wording? {
  if is_fixed(db, year, number) {
    wording_in(db, year, number, example)
  } else {
    stored_wording(db, year, number)
  }
}

// The same, but only if it isn't the usual wording.
pub spec fn special_wording(db: State, year: Int, number: Int, usual: Wording) -> Wording? {
  if not has_year(db, year) or stored_wording(db, year, number) == usual { return none }
  stored_wording(db, year, number)
}

// What an example is in a year, whether or not it's shown there.
pub spec fn version_in(db: State, year: Int, number: Int) -> Version? {
  (example, in_year) = (try db.examples.row(number), try edition(db, year))
  Version {
    wording: wording_in(db, year, number, example),
    income: income_in(in_year, number, example),
  }
}

pub spec fn makes_its_point(
  db: State,
  year: Int,
  in_year: Edition,
  number: Int,
  example: Example,
) -> Bool {
  wording_in(db, year, number, example).purpose
    .is_shown_by(in_year.rates.scale, income_in(in_year, number, example))
}

// Whether the year is neither before the example's first nor after its last.
pub spec fn is_in_span(example: Example, year: Int) -> Bool {
  (if example.span.first is some(first) { year >= first })
    and (if example.span.last is some(last) { year <= last })
}

pub spec fn is_a_miss(
  db: State,
  year: Int,
  in_year: Edition,
  number: Int,
  example: Example,
) -> Bool {
  is_in_span(example, year) and not makes_its_point(db, year, in_year, number, example)
}

// What visitors read of the example that's saved under this number, if anything.
pub spec fn reading(db: State, year: Int, number: Int) -> Version? {
  example = try db.examples.row(number)
  if example.is_published { reading_if_published(db, year, number) } else { none }
}

pub spec fn reading_if_published(db: State, year: Int, number: Int) -> Version? {
  reading_of(db, year, try db.examples.row(number), try version_in(db, year, number))
}

// What visitors would read if a published example had this version in the year.
pub spec fn reading_of(db: State, year: Int, example: Example, version: Version) -> Version? {
  scale = (try db.published.row(year)).rates.scale
  if is_in_span(example, year) and version.wording.purpose.is_shown_by(scale, version.income) {
    version
  } else {
    none
  }
}

pub spec fn event(db: State, key: (Int, Text)) -> Event? {
  (try db.history.row(key)).read(private_rows.read_as(office))
}

pub spec fn has_been_published(db: State, year: Int) -> Bool {
  any key: (Int, Text) { key.0 == year and event(db, key)?.action is some(:published) }
}

// Whether each example reads as it did in each year that stayed published, unless that year has a
// new correction about it.
pub spec fn nothing_changed_unseen(before: State, after: State) -> Bool {
  every year: Int {
    every number: Int {
      if is_published(before, year) and is_published(after, year) {
        reading(after, year, number) == reading(before, year, number) or any key: (Int, Int) {
          key.0 == year
            and before.corrections.row(key) is none
            and after.corrections.row(key)?.what is some(:amended(it))
            and it.number == number
        }
      }
    }
  }
}

// The bands that visitors see a year compared with, if any.
pub spec fn compared_with(db: State, year: Int) -> Scale? {
  db.published.row(try year.checked_sub(1))?.rates.scale
}

// Whether each year that stayed published is compared as it was, unless it has a new correction
// about that.
pub spec fn no_comparison_changed_unseen(before: State, after: State) -> Bool {
  every year: Int {
    if is_published(before, year) and is_published(after, year) {
      compared_with(after, year) == compared_with(before, year) or any key: (Int, Int) {
        key.0 == year
          and before.corrections.row(key) is none
          and after.corrections.row(key)?.what is some(:comparison_added | :comparison_removed)
      }
    }
  }
}

// ## What a change leaves alone

pub spec fn only_year_changed(before: State, after: State, year: Int) -> Bool {
  identical(after.examples, before.examples)
    and (every key: (Int, Int) {
      key.0 == year or identical(after.wordings.row(key), before.wordings.row(key))
    })
    and every other: Int {
      if other != year {
        identical(after.published.row(other), before.published.row(other))
          and identical(after.drafts.row(other), before.drafts.row(other))
      }
    }
}

pub spec fn only_example_changed(before: State, after: State, number: Int) -> Bool {
  identical(after.published, before.published)
    and identical(after.drafts, before.drafts)
    and identical(after.wordings, before.wordings)
    and after.examples.differs_only_at(before.examples, number)
}

pub spec fn keeps_others_wordings(before: State, after: State, number: Int) -> Bool {
  every key: (Int, Int) {
    key.1 == number or identical(after.wordings.row(key), before.wordings.row(key))
  }
}

// Whether a year is as it was, except that each example that's published in it is now fixed.
pub spec fn year_fixes_all_examples(db: State, year: Int, was: Edition?, now: Edition?) -> Bool {
  (some(earlier), some(later)) = (was, now) else return was is none and now is none
  later.rates == earlier.rates and later.incomes == earlier.incomes and every number: Int {
    if db.examples.row(number) is some(example)
        and example.is_published
        and is_in_span(example, year) {
      later.fixed.get(number) == income_in(earlier, number, example)
    } else {
      later.fixed.get(number) == earlier.fixed.get(number)
    }
  }
}

// Whether a year is as it was, except that this example is now fixed if it's published there.
pub spec fn year_fixes_example(
  number: Int,
  example: Example,
  year: Int,
  was: Edition?,
  now: Edition?,
) -> Bool {
  (some(earlier), some(later)) = (was, now) else return was is none and now is none
  later.rates == earlier.rates
    and later.incomes == earlier.incomes
    and (if example.is_published and is_in_span(example, year) {
      later.fixed.get(number) == income_in(earlier, number, example)
    } else {
      later.fixed.get(number) == earlier.fixed.get(number)
    })
    and every other: Int {
      other == number or later.fixed.get(other) == earlier.fixed.get(other)
    }
}
