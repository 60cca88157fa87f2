// An example in one year, with its income and its wording together.
import server/backend { User }
import ../share/bands { Scale }
import ../share/figures { Income }
import ../share/purpose { Purpose }
import ../share/wording { Wording }
import ./access
import ./facts
import ./state { Edition, Example, State }
import ./wordings

// ## As it's saved

// All that decides whether an example makes its point in one year.
pub data Placement {
  number: Int,
  year: Int,
  is_draft: Bool,
  is_in_span: Bool,
  scale: Scale,
  purpose: Purpose,
  income: Income,
  usual_income: Income,
}

pub fn place(
  db: State,
  user: User,
  number: Int,
  example: Example,
  year: Int,
  edition: Edition,
) -> Placement {
  Placement {
    number,
    year,
    is_draft: not db.published.has(year),
    is_in_span: example.span.has(year),
    scale: edition.rates.scale,
    purpose: wordings.in_year(db, user, year, number, example).purpose,
    income: edition.income_of(number, example),
    usual_income: example.usual_income,
  }
}

// What `place` should give, for claims to use.
pub spec fn placement_due(
  db: State,
  number: Int,
  example: Example,
  year: Int,
  edition: Edition,
) -> Placement {
  Placement {
    number,
    year,
    is_draft: not facts.is_published(db, year),
    is_in_span: facts.is_in_span(example, year),
    scale: edition.rates.scale,
    purpose: facts.wording_in(db, year, number, example).purpose,
    income: facts.income_in(edition, number, example),
    usual_income: example.usual_income,
  }
}

// Whether the example is in this year, and misses the point that it has there.
pub fn misses(
  db: State,
  user: User,
  year: Int,
  edition: Edition,
  number: Int,
  example: Example,
) -> Bool {
  claim if facts.is_staff(user) {
    result == facts.is_a_miss(db, year, edition, number, example)
  }

  purpose = access.stored_wording(db, user, year, number)?.purpose else example.wording.purpose
  example.span.has(year) and not edition.suits(number, example, purpose)
}

// ## As it's being written

// What a year gives an example, whatever is typed as its usual income and wording.
pub data Setting {
  year: Int,
  is_draft: Bool,
  scale: Scale,
  own_income: Income? = none,
  own_wording: Wording? = none,
  is_fixed: Bool = false,
}

// The newest year comes first. A new example has no number.
pub fn settings_of(db: State, user: User, number: Int?) -> List<Setting> {
  claim if succeeds { are_settings_of(db, number, result) }

  access.permit(user, :write_examples)
  access.editions(db, user).map(((year, edition)) => {
    setting = Setting { year, is_draft: not db.published.has(year), scale: edition.rates.scale }
    known = number else return setting
    fixed_wording = if edition.fixed.has(known) { db.examples.get(known)?.wording } else { none }
    stored = access.stored_wording(db, user, year, known)
    Setting {
      ..setting,
      own_income: edition.own_income(known),
      own_wording: if stored is none { fixed_wording } else { stored },
      is_fixed: edition.fixed.has(known),
    }
  })
}

// Whether they have every year, each as it's saved.
pub spec fn are_settings_of(db: State, number: Int?, settings: [Setting]) -> Bool {
  (every it in settings {
    facts.edition(db, it.year)?.rates.scale == it.scale
      and it.is_draft == not facts.is_published(db, it.year)
      and it.own_income
        == (if number is some(known) { facts.own_income(db, it.year, known) } else { none })
      and (if number is some(known) and db.examples.row(known) is some(example) {
        it.is_fixed == facts.is_fixed(db, it.year, known)
          and it.own_wording == facts.own_wording(db, it.year, known, example)
      })
  })
    and every year: Int {
      if facts.edition(db, year) is not none {
        any it in settings { it.year == year }
      }
    }
}
