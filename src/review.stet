// Finds the examples that no longer make their point.
import server/backend { User }
import ../share/wording { Wording }
import ./access
import ./incomes { Placement, place }
import ./state { State }

// One example in one year.
pub data Item { key number: Int, wording: Wording, is_published: Bool, placement: Placement }

pub data Report { year: Int, is_draft: Bool, misses: List<Item>, fits: List<Item> }

pub data MissCount { key year: Int, count: Int }

// With no year, this reports on the newest, or gives none if there isn't one.
export query for_year(user: User, db: State, wanted: Int?) -> Report? {
  access.permit(user, :see_drafts)
  report(db, user, wanted else try access.years(db, user).first())
}

// The years in which any example misses its point, with the newest first.
export query miss_counts(user: User, db: State) -> List<MissCount> {
  examples = access.examples(db, user)
  counts = access.editions(db, user).map(((year, edition)) => MissCount {
    year,
    count: examples.count(((number, example)) => not edition.suits(number, example)),
  })

  counts.filter(it => it.count > 0)
}

fn report(db: State, user: User, year: Int) -> Report {
  edition = access.edition(db, user, year)
  items = access.examples(db, user).map(((number, example)) => Item {
    number,
    wording: example.wording,
    is_published: example.is_published,
    placement: place(db, number, example, year, edition),
  })

  (misses, fits) = sort_out(items)
  Report { year, is_draft: not db.published.has(year), misses, fits }
}

// Returns the items that miss their point, and then the rest.
fn sort_out(items: [Item]) -> (List<Item>, List<Item>) {
  claim result.0 == items.filter(item => not makes_its_point(item.placement))
  claim result.1 == items.filter(item => makes_its_point(item.placement))

  var misses = List<Item>(), fits = List<Item>()
  for item in items {
    Placement { purpose, scale, income, .. } = item.placement
    if purpose.is_met(scale, income) { fits.push(item) } else { misses.push(item) }
  }

  (misses, fits)
}

spec fn makes_its_point(placement: Placement) -> Bool {
  placement.purpose.is_shown_by(placement.scale, placement.income)
}
