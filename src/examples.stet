// Writers keep the worked examples, and decide which are ready for visitors.
import calls { Edit, Seen }
import fields
import json { Json }
import server/backend { Tx, User }
import ../share/correction { Notice }
import ../share/figures { Income }
import ../share/tax_year { Span }
import ../share/wording { Version, Wording }
import ./access
import ./corrections
import ./example_years
import ./facts
import ./fixing
import ./incomes
import ./state { Edition, Example, State }
import ./wordings

// What a writer enters. The wording and the income are the usual ones, for years where none is
// fixed or chosen.
pub data Details { wording: Wording, income: Income, span: Span = Span {} }

// An example as staff see it. Its special incomes and wordings are by year.
pub data StaffExample {
  number: Int,
  details: Details,
  is_published: Bool,
  special_incomes: Map<Int, Income>,
  special_wordings: Map<Int, Wording>,
}

// Open pages and other callers know these fields by their earlier names.
pub StaffExample is Json {
  special_incomes as "own_incomes"
  special_wordings as "own_wordings"
}

// `missed_years` are those in which it misses its point.
pub data Summary {
  number: Int,
  title: Text,
  purpose: Text,
  usual_income: Int,
  is_published: Bool,
  missed_years: List<Int>,
}

pub Summary is fields.Fields

fn Details.new(saved: Example) -> Details {
  Details { wording: saved.wording, income: saved.usual_income, span: saved.span }
}

fn shown(db: State, user: User, number: Int, saved: Example) -> StaffExample {
  proved require facts.is_staff(user)

  StaffExample {
    number,
    details: Details(saved),
    is_published: saved.is_published,
    special_incomes: incomes.special_by_year(db, user, number, saved.usual_income),
    special_wordings: wordings.special_by_year(db, user, number, saved.wording),
  }
}

export query list(user: User, db: State) -> List<Summary> {
  claim if facts.office_owns_drafts(db) { succeeds == facts.is_staff(user) }

  // Every example is listed, with just the years in which it misses its point.
  claim if succeeds {
    result.size == db.examples.entries().size
      and every at, (number, example) in db.examples.entries() {
        result[at].number == number and every year: Int {
          result[at].missed_years.has(year)
            == (facts.edition(db, year) is some(saved)
              and facts.is_a_miss(db, year, saved, number, example))
        }
      }
  }

  examples = access.examples(db, user)
  editions = access.editions(db, user)
  examples.map(((number, example)) => summarize(db, user, number, example, editions))
}

fn summarize(
  db: State,
  user: User,
  number: Int,
  example: Example,
  editions: [(Int, Edition)],
) -> Summary {
  proved require facts.is_staff(user)
  claim result.number == number
  claim every year: Int {
    result.missed_years.has(year) == any (listed, edition) in editions {
      listed == year and facts.is_a_miss(db, year, edition, number, example)
    }
  }

  var missed_years = List<Int>()
  for (year, edition) in editions {
    if example_years.misses(db, user, year, edition, number, example) { missed_years.push(year) }
  }

  Summary {
    number,
    title: example.wording.title,
    purpose: example.wording.purpose.phrase(),
    usual_income: example.usual_income,
    is_published: example.is_published,
    missed_years,
  }
}

export query one(user: User, db: State, number: Int) -> StaffExample {
  spec is_due = facts.is_staff(user) and db.examples.row(number) is not none
  claim if succeeds { is_due }
  claim if is_due and facts.office_owns_drafts(db) { succeeds }
  claim if succeeds { result.number == number and is_saved(db, result) }

  shown(db, user, number, access.example(db, user, number, :see_drafts))
}

// Returns the new example's number.
export mutation add(user: User, edit db: State, details: Details) -> Int {
  claim succeeds == facts.has_role(user, :writer)
  claim if succeeds {
    has_row(db, result, details, false) and facts.only_example_changed(old db, db, result)
  }

  access.permit(user, :write_examples)
  db.last_example_number += 1
  example = Example {
    wording: details.wording,
    usual_income: details.income,
    is_published: false,
    span: details.span,
  }

  db.examples.insert(db.last_example_number, example)
  db.last_example_number
}

// `ticked` has the fixed years that are to take the usual wording too, each with the wording that
// the writer saw there. Here and below, `notice` is needed if the change alters what visitors read.
export mutation save(
  user: User,
  edit db: State,
  edit tx: Tx,
  number: Int,
  change: Edit<Details>,
  ticked: Map<Int, Wording> = Map(),
  notice: Notice? = none,
) -> Details {
  spec sent = change.stand_in()
  spec is_published = (old db).examples.row(number)?.is_published == true
  spec is_due = facts.has_role(user, :writer)
    and has_row(old db, number, sent.was, is_published)
    and may_save(old db, number, sent.now, ticked, notice)
  claim if succeeds { is_due }
  claim if is_due and facts.office_owns_drafts(old db) { succeeds }
  claim if succeeds {
    has_row(db, number, sent.now, is_published)
      and all_years_fix_example(old db, db, number)
      and facts.keeps_others_wordings(old db, db, number)
      and corrections.were_made(old db, db, tx, number, notice)
  }

  // The usual wording and income reach no year where they're fixed or chosen, but for a tick.
  claim if succeeds {
    every year: Int {
      facts.version_in(db, year, number) == version_due(old db, year, number, sent.now, ticked)
    }
  }

  claim if succeeds { fixing.years_differ_only_by_fixing(old db, db) }

  saved = access.example(db, user, number, :write_examples)
  details = change.over(Details(saved))
  updated = Example {
    ..saved,
    wording: details.wording,
    usual_income: details.income,
    span: details.span,
  }

  wordings.check_ticked(db, user, number, saved, details.wording, ticked)
  before = corrections.readings(db, number)
  wordings.change_usual(edit db, user, number, saved.wording, details.wording, ticked)
  db.examples.put(number, updated)
  fixing.fix_in_published_years(edit db, number, updated)
  corrections.record(edit db, tx, number, before, notice)
  details
}

// Whether each ticked year could take the wording, and the notice is right.
spec fn may_save(
  db: State,
  number: Int,
  details: Details,
  ticked: Map<Int, Wording>,
  notice: Notice?,
) -> Bool {
  saved = db.examples.row(number) else return false
  wordings.may_all_take(db, number, saved, details.wording, ticked) and every year: Int {
    now = if saved.is_published
        and version_due(db, year, number, details, ticked) is some(version) {
      facts.reading_of(db, year, Example { ..saved, span: details.span }, version)
    } else {
      none
    }

    corrections.is_told(notice, year, facts.reading(db, year, number), now)
  }
}

// What a year has once these details are saved.
spec fn version_due(
  db: State,
  year: Int,
  number: Int,
  details: Details,
  ticked: Map<Int, Wording>,
) -> Version? {
  (saved, _) = (try db.examples.row(number), try facts.edition(db, year))
  Version {
    wording: if ticked.has(year) {
      details.wording
    } else {
      facts.own_wording(db, year, number, saved) else details.wording
    },
    income: facts.own_income(db, year, number) else details.income,
  }
}

export mutation publish(
  user: User,
  edit db: State,
  edit tx: Tx,
  seen: Seen<StaffExample>,
  notice: Notice? = none,
) {
  spec its_number = seen.value.number
  spec is_due = is_up_to_date(old db, user, seen.value) and every year: Int {
    corrections.is_told(
      notice,
      year,
      facts.reading(old db, year, its_number),
      facts.reading_if_published(old db, year, its_number),
    )
  }

  claim if succeeds { is_due }
  claim if is_due and facts.office_owns_drafts(old db) { succeeds }
  claim if succeeds {
    is_saved(db, StaffExample { ..seen.value, is_published: true })
      and all_years_fix_example(old db, db, its_number)
      and identical(db.wordings, (old db).wordings)
      and corrections.were_made(old db, db, tx, its_number, notice)
  }

  claim if succeeds { fixing.years_differ_only_by_fixing(old db, db) }

  (number, saved) = to_decide_on(db, user, seen)
  before = corrections.readings(db, number)
  published = Example { ..saved, is_published: true }
  db.examples.put(number, published)
  fixing.fix_in_published_years(edit db, number, published)
  corrections.record(edit db, tx, number, before, notice)
}

// Whether the example was fixed in each published year that it's now published in, and the rest was
// left alone.
spec fn all_years_fix_example(before: State, after: State, number: Int) -> Bool {
  example = after.examples.row(number) else return false
  after.examples.differs_only_at(before.examples, number)
    and identical(after.drafts, before.drafts)
    and every year: Int {
      facts.year_fixes_example(
        number,
        example,
        year,
        before.published.row(year),
        after.published.row(year),
      )
    }
}

export mutation unpublish(
  user: User,
  edit db: State,
  edit tx: Tx,
  seen: Seen<StaffExample>,
  notice: Notice? = none,
) {
  spec its_number = seen.value.number
  spec is_due = is_up_to_date(old db, user, seen.value)
    and corrections.tells_of_removal(old db, notice, its_number)
  claim if succeeds { is_due }
  claim if is_due and facts.office_owns_drafts(old db) { succeeds }
  claim if succeeds {
    is_saved(db, StaffExample { ..seen.value, is_published: false })
      and facts.only_example_changed(old db, db, its_number)
      and corrections.were_made(old db, db, tx, its_number, notice)
  }

  (number, saved) = to_decide_on(db, user, seen)
  before = corrections.readings(db, number)
  db.examples.put(number, Example { ..saved, is_published: false })
  corrections.record(edit db, tx, number, before, notice)
}

export mutation delete(
  user: User,
  edit db: State,
  edit tx: Tx,
  seen: Seen<StaffExample>,
  notice: Notice? = none,
) {
  spec its_number = seen.value.number
  spec is_due = is_up_to_date(old db, user, seen.value)
    and corrections.tells_of_removal(old db, notice, its_number)
  claim if succeeds { is_due }
  claim if is_due and facts.office_owns_drafts(old db) { succeeds }
  claim if succeeds {
    db.examples.row(its_number) is none
      and db.examples.differs_only_at((old db).examples, its_number)
      and facts.keeps_others_wordings(old db, db, its_number)
      and corrections.were_made(old db, db, tx, its_number, notice)
  }

  claim every year: Int { incomes.loses_at_most_in(old db, db, year, its_number) }

  (number, _) = to_decide_on(db, user, seen)
  before = corrections.readings(db, number)
  db.examples.remove(number)
  incomes.forget(edit db, user, number)
  wordings.forget(edit db, user, number)
  corrections.record(edit db, tx, number, before, notice)
}

// Refuses if the example, or its wording or income for any year, has changed since the user saw
// them.
fn to_decide_on(db: State, user: User, seen: Seen<StaffExample>) -> (Int, Example) {
  claim if succeeds { is_up_to_date(db, user, seen.value) }
  claim if is_up_to_date(db, user, seen.value) and facts.office_owns_drafts(db) { succeeds }
  claim if succeeds {
    result.0 == seen.value.number and db.examples.row(result.0) == result.1
  }

  number = seen.value.number
  saved = access.example(db, user, number, :write_examples)
  seen.check_unchanged(shown(db, user, number, saved))
  (number, saved)
}

// Whether the user is a writer, and the example is still as they saw it.
spec fn is_up_to_date(db: State, user: User, saw: StaffExample) -> Bool {
  facts.has_role(user, :writer) and is_saved(db, saw)
}

spec fn is_saved(db: State, example: StaffExample) -> Bool {
  has_row(db, example.number, example.details, example.is_published) and every year: Int {
    example.special_incomes.get(year)
        == facts.special_income(db, year, example.number, example.details.income)
      and example.special_wordings.get(year)
        == facts.special_wording(db, year, example.number, example.details.wording)
  }
}

spec fn has_row(db: State, number: Int, details: Details, is_published: Bool) -> Bool {
  db.examples.row(number) == Example {
    wording: details.wording,
    usual_income: details.income,
    is_published,
    span: details.span,
  }
}
