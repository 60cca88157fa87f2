// The guide as it's read, which is all that visitors can ask for. Staff can read a draft year here
// too, as visitors will once it's published.
import server/backend { Now, User }
import ../share/bands { Rates }
import ../share/comparison { YearBefore }
import ../share/correction { Note }
import ../share/figures { Income }
import ../share/tax_year
import ../share/wording { Wording }
import ./access
import ./corrections
import ./facts
import ./state { Edition, Example, State }
import ./wordings

pub data YearChoice { key year: Int, is_draft: Bool }

// This leaves out the usual income and wording, which may have been written with a draft in mind.
pub data Entry { key number: Int, wording: Wording, income: Income }

pub data Guide {
  year: Int,
  is_draft: Bool,
  rates: Rates,
  year_before: YearBefore?,
  entries: List<Entry>,
  corrections: List<Note>,
}

// The newest year comes first.
export query years(user: User?, db: State) -> List<YearChoice> by anyone {
  claim succeeds and every it in result { it.is_draft == not facts.is_published(db, it.year) }
  claim succeeds and every year: Int {
    if facts.may_see(db, user, year) {
      any it in result { it.year == year }
    }
  }

  published = db.published.all().keys()
  access.years(db, user).map(year => YearChoice { year, is_draft: not published.has(year) })
}

// With no year, this gives the published one that's nearest to today, or none if there isn't one.
export query for_year(user: User?, db: State, now: Now, wanted: Int?) -> Guide? by anyone {
  // It gives the year that was asked for, unless the user may not see that.
  claim if wanted is some(asked) {
    succeeds == facts.may_see(db, user, asked) and (fails or result?.year == asked)
  }

  claim if wanted is none {
    succeeds and is_nearest_published(db, result?.year, tax_year.containing(now))
  }

  // It has that year's rates and corrections, and just the published examples that are in it and
  // make their point.
  claim if succeeds and result is some(guide) {
    facts.edition(db, guide.year) is some(saved)
      and guide.is_draft == not facts.is_published(db, guide.year)
      and guide.rates == saved.rates
      and guide.entries == entries_due(db, db.examples.entries(), guide.year, saved)
      and corrections.are_notes_of(db, guide.year, guide.corrections)
  }

  // It has the bands of the year before, just if the user may see that year, and never another's.
  claim if succeeds and result is some(guide) {
    (guide.year_before is not none) == facts.may_see(db, user, guide.year - 1)
      and if guide.year_before is some(earlier) {
        earlier.scale == facts.edition(db, guide.year - 1)?.rates.scale
          and earlier.is_draft == not facts.is_published(db, guide.year - 1)
      }
  }

  year = wanted else try tax_year.nearest(db.published.all().keys(), tax_year.containing(now))
  edition = access.edition(db, user, year)
  entries = entries_for(db, user, db.examples.all().to_list(), year, edition)
  Guide {
    year,
    is_draft: not db.published.has(year),
    rates: edition.rates,
    year_before: year_before(db, user, year),
    entries,
    corrections: corrections.notes(db, year),
  }
}

// The page gets the bands and does the sum, so that a reader's own income needn't be sent.
fn year_before(db: State, user: User?, year: Int) -> YearBefore? {
  // Its only refusal is for a year that isn't there, or is a draft that the user may not see.
  edition = access.edition(db, user, year - 1) catch _ { return none }
  YearBefore { scale: edition.rates.scale, is_draft: not db.published.has(year - 1) }
}

pub fn entries_for(
  db: State,
  user: User?,
  examples: [(Int, Example)],
  year: Int,
  edition: Edition,
) -> List<Entry> {
  proved require facts.is_published(db, year) or facts.is_staff(user)
  claim result == entries_due(db, examples, year, edition)

  var entries = List<Entry>()
  for (number, example) in examples {
    if not example.is_published_in(year) { continue }
    wording = wordings.in_year(db, user, year, number, example)
    if edition.suits(number, example, wording.purpose) {
      entries.push(Entry { number, wording, income: edition.income_of(number, example) })
    }
  }

  entries
}

pub spec fn entries_due(
  db: State,
  examples: [(Int, Example)],
  year: Int,
  edition: Edition,
) -> List<Entry> {
  examples
    .filter(((number, example)) => {
      example.is_published
        and facts.is_in_span(example, year)
        and facts.makes_its_point(db, year, edition, number, example)
    })
    .map(((number, example)) => Entry {
      number,
      wording: facts.wording_in(db, year, number, example),
      income: facts.income_in(edition, number, example),
    })
}

// A year's entries owe nothing to any other year's wording.
pub proof fn entries_ignore_other_years(
  one: State,
  other: State,
  examples: [(Int, Example)],
  year: Int,
  edition: Edition,
) {
  require every number: Int {
    facts.stored_wording(one, year, number) == facts.stored_wording(other, year, number)
  }

  claim entries_due(one, examples, year, edition) == entries_due(other, examples, year, edition)

  if examples.size > 0 {
    entries_ignore_other_years(one, other, examples[..examples.size - 1], year, edition)
  }
}

// Of two that are as near, it's the earlier. It's none only if no year is published.
spec fn is_nearest_published(db: State, chosen: Int?, today: Int) -> Bool {
  year = chosen else return every other: Int { not facts.is_published(db, other) }
  facts.is_published(db, year) and every other: Int {
    if facts.is_published(db, other) {
      (year - today).abs() < (other - today).abs()
        or ((year - today).abs() == (other - today).abs() and year <= other)
    }
  }
}
