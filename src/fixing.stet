// Once an example is published in a published year, its income and its wording there are fixed. So
// a usual one that was written with a draft in mind never reaches a year that has gone out.
//
// Putting its income in `Edition.fixed` fixes both. `wordings.change_usual` stores the wording if
// the usual one later changes.
import ./facts
import ./rules
import ./state { Edition, Example, State }

// For a year that's being published.
pub fn with_incomes_fixed(db: State, year: Int, edition: Edition) -> Edition {
  claim facts.year_fixes_all_examples(db, year, edition, result)

  // for the proof of `State.rules`
  claim rules.differs_only_by_fixing(db.examples, edition, result)

  var going_out = copy edition
  examples = db.examples.all().to_list()
  for done, (number, example) in examples {
    invariant going_out.rates == edition.rates and going_out.incomes == edition.incomes
    invariant every other: Int {
      if db.examples.row(other) is some(it)
          and it.is_published
          and facts.is_in_span(it, year)
          and has_number(examples[..done], other) {
        going_out.fixed.get(other) == facts.income_in(edition, other, it)
      } else {
        going_out.fixed.get(other) == edition.fixed.get(other)
      }
    }

    if example.is_published_in(year) { going_out.fix(number, example) }
  }

  going_out
}

spec fn has_number(examples: [(Int, Example)], wanted: Int) -> Bool {
  any (number, _) in examples { number == wanted }
}

// For an example that has just been published or saved.
pub fn fix_in_published_years(edit db: State, number: Int, example: Example) {
  proved require db.examples.row(number) == example
  claim years_differ_only_by_fixing(old db, db)
  claim every year: Int {
    facts.year_fixes_example(
      number,
      example,
      year,
      (old db).published.row(year),
      db.published.row(year),
    )
  }

  years = db.published.all().keys()
  for done, year in years {
    invariant every other: Int {
      if years[..done].has(other) {
        facts.year_fixes_example(
          number,
          example,
          other,
          (old db).published.row(other),
          db.published.row(other),
        )
      } else {
        identical(db.published.row(other), (old db).published.row(other))
      }
    }

    if not example.is_published_in(year) { continue }
    var edition = db.published.get(year) else panic("its key was just listed")
    if edition.fixed.get(number) == edition.income_of(number, example) { continue }
    edition.fix(number, example)
    db.published.put(year, edition)
  }
}

// This follows from `facts.year_fixes_example`, and is in the form that the proof of `State.rules`
// needs.
pub spec fn years_differ_only_by_fixing(before: State, after: State) -> Bool {
  every year: Int {
    after.published.row(year) is none
      or rules.differs_only_by_fixing(
        after.examples,
        before.published.row(year),
        after.published.row(year),
      )
  }
}
