// Brings a guide that was saved before incomes were fixed under that rule. No figure changes.
import server/private_rows { Private }
import server/rules
import ./fixing
import ./state { Action, State, database, office }

// main calls this before it serves anyone. If it's cut short, the next start does it again.
pub fn fix_incomes() {
  years = database.change(rules.no_caller(), (db, _) => years_to_fix(db))
  for year in years {
    database.change(rules.no_caller(), (db, _) => fix_year(edit db, year))
  }

  database.change(rules.no_caller(), (db, _) => { db.has_fixed_incomes = true })
}

// Such a guide doesn't say when each example was published. So a withdrawn year is taken to have
// had all that are published now, since leaving one free could give a draft away.
fn years_to_fix(db: State) -> List<Int> {
  if db.has_fixed_incomes { return [] }
  db.published.all().keys() + db.drafts.all().keys().filter(year => was_withdrawn(db, year))
}

fn was_withdrawn(db: State, year: Int) -> Bool {
  reader = private_rows.read_as(office)
  actions = db.history.all().under(year).values().filter_map(row => row.read(reader)?.action)
  actions.last_where(it => it is not :changed) == Action.withdrew
}

fn fix_year(edit db: State, year: Int) {
  if db.published.get(year) is some(edition) {
    db.published.put(year, fixing.with_incomes_fixed(db, year, edition))
  } else if db.drafts.get(year) is some(row)
      and row.read(private_rows.read_as(office)) is some(draft) {
    db.drafts.put(year, Private(office, fixing.with_incomes_fixed(db, year, draft)))
  }
}
