// Finds the examples that no longer make their point.
import server/backend { User }
import ../share/wording { Wording }
import ./access
import ./example_years { Placement, place, placement_due }
import ./facts
import ./state { Edition, Example, State }
import ./wordings

// One example in one year, with that year's wording.
pub data Item { key number: Int, wording: Wording, is_published: Bool, placement: Placement }

// `absent` has the examples whose first and last years leave this one out.
pub data Report {
  year: Int,
  is_draft: Bool,
  misses: List<Item>,
  fits: List<Item>,
  absent: List<Item>,
}

pub data MissCount { key year: Int, count: Int }

// With no year, this reports on the newest, or gives none if there isn't one.
export query for_year(user: User, db: State, wanted: Int?) -> Report? {
  claim if wanted is some(asked) {
    succeeds == (facts.is_staff(user) and facts.edition(db, asked) is not none)
      and (fails or result?.year == asked)
  }

  claim if wanted is none and facts.office_owns_drafts(db) { succeeds == facts.is_staff(user) }
  claim if wanted is none and succeeds {
    every other: Int {
      if facts.edition(db, other) is not none { result is some(found) and found.year >= other }
    }
  }

  // Every example is in one of the lists, by whether it's in that year and makes its point there.
  claim if succeeds and result is some(found) {
    facts.edition(db, found.year) is some(saved)
      and found.is_draft == not facts.is_published(db, found.year)
      and found.misses == items_due(db, found.year, saved).filter(item => is_a_miss(item.placement))
      and found.fits == items_due(db, found.year, saved).filter(item => is_a_fit(item.placement))
      and found.absent
        == items_due(db, found.year, saved).filter(item => not item.placement.is_in_span)
  }

  access.permit(user, :see_drafts)
  report(db, user, wanted else try access.years(db, user).first())
}

// The years in which any example misses its point, with the newest first.
export query miss_counts(user: User, db: State) -> List<MissCount> {
  claim if facts.office_owns_drafts(db) { succeeds == facts.is_staff(user) }
  claim if succeeds {
    every it in result { it.count == misses_in(db, it.year) and it.count > 0 }
  }

  claim if succeeds {
    every year: Int {
      if misses_in(db, year) > 0 {
        any it in result { it.year == year }
      }
    }
  }

  examples = access.examples(db, user)
  counts = access.editions(db, user).map(((year, edition)) => MissCount {
    year,
    count: count_misses(db, user, examples, year, edition),
  })

  counts.filter(it => it.count > 0)
}

fn count_misses(
  db: State,
  user: User,
  examples: [(Int, Example)],
  year: Int,
  edition: Edition,
) -> Int {
  proved require facts.is_staff(user)
  claim result
    == examples.count(((number, example)) => facts.is_a_miss(db, year, edition, number, example))

  examples.count(
    ((number, example)) => example_years.misses(db, user, year, edition, number, example)
  )
}

fn report(db: State, user: User, year: Int) -> Report {
  edition = access.edition(db, user, year)
  items = access.examples(db, user).map(((number, example)) => {
    wording = wordings.in_year(db, user, year, number, example)
    Item {
      number,
      wording,
      is_published: example.is_published,
      placement: place(db, user, number, example, year, edition),
    }
  })

  (misses, fits, absent) = sort_out(items)
  Report { year, is_draft: not db.published.has(year), misses, fits, absent }
}

// Returns the items that miss their point, those that make it, and those that aren't in the year.
fn sort_out(items: [Item]) -> (List<Item>, List<Item>, List<Item>) {
  claim result.0 == items.filter(item => is_a_miss(item.placement))
  claim result.1 == items.filter(item => is_a_fit(item.placement))
  claim result.2 == items.filter(item => not item.placement.is_in_span)

  var misses = List<Item>(), fits = List<Item>(), absent = List<Item>()
  for item in items {
    Placement { purpose, scale, income, is_in_span, .. } = item.placement
    if not is_in_span {
      absent.push(item)
    } else if purpose.is_met(scale, income) {
      fits.push(item)
    } else {
      misses.push(item)
    }
  }

  (misses, fits, absent)
}

spec fn items_due(db: State, year: Int, edition: Edition) -> List<Item> {
  db.examples.entries().map(((number, example)) => Item {
    number,
    wording: facts.wording_in(db, year, number, example),
    is_published: example.is_published,
    placement: placement_due(db, number, example, year, edition),
  })
}

spec fn misses_in(db: State, year: Int) -> Int {
  edition = facts.edition(db, year) else return 0
  db.examples.entries()
    .count(((number, example)) => facts.is_a_miss(db, year, edition, number, example))
}

spec fn is_a_miss(placement: Placement) -> Bool {
  placement.is_in_span and not placement.purpose.is_shown_by(placement.scale, placement.income)
}

spec fn is_a_fit(placement: Placement) -> Bool {
  placement.is_in_span and placement.purpose.is_shown_by(placement.scale, placement.income)
}
