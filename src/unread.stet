// A usual income or wording belongs to no year, so one that was written for a draft may go out with
// another. This finds those for staff to check before they publish.
import server/backend { User }
import ./access
import ./corrections
import ./facts
import ./guide { Entry }
import ./state { State }

// `entries` are as visitors will read them. There are none unless there's another draft.
pub data Unread { other_drafts: List<Int>, entries: List<Entry> }

// A withdrawn year counts as a draft. A year that's already published has nothing to check.
export query in_year(user: User, db: State, year: Int) -> Unread {
  claim succeeds == (facts.is_staff(user) and facts.edition(db, year) is not none)
  claim if succeeds {
    every other: Int {
      result.other_drafts.has(other) == (other != year and db.drafts.row(other) is not none)
    }
  }

  claim if succeeds and (result.other_drafts.is_empty() or facts.is_published(db, year)) {
    result.entries.is_empty()
  }

  // It has just the entries of the year's guide that are unread.
  claim if succeeds and not result.other_drafts.is_empty() and not facts.is_published(db, year) {
    facts.edition(db, year) is some(saved) and every entry: Entry {
      result.entries.has(entry)
        == (guide.entries_due(db, db.examples.entries(), year, saved).has(entry)
          and is_unread(db, entry))
    }
  }

  examples = access.examples(db, user)
  edition = access.edition(db, user, year)
  other_drafts = db.drafts.all().keys().filter(other => other != year)
  if other_drafts.is_empty() or db.published.has(year) {
    return Unread { other_drafts, entries: [] }
  }

  entries = guide.entries_for(db, user, examples, year, edition)
  Unread { other_drafts, entries: entries.filter(entry => has_anything_new(db, entry)) }
}

fn has_anything_new(db: State, entry: Entry) -> Bool {
  claim result == is_unread(db, entry)

  example = db.examples.get(entry.number) else return false
  public = corrections.readings(db, entry.number)
  (entry.income == example.usual_income and not public.any((_, it) => it.income == entry.income))
    or (entry.wording == example.wording and not public.any((_, it) => it.wording == entry.wording))
}

// Whether it has a usual income or wording that visitors can't read for this example in any year.
spec fn is_unread(db: State, entry: Entry) -> Bool {
  example = db.examples.row(entry.number) else return false
  is_income_public = any year: Int {
    facts.reading(db, year, entry.number)?.income == entry.income
  }

  is_wording_public = any year: Int {
    facts.reading(db, year, entry.number)?.wording == entry.wording
  }

  (entry.income == example.usual_income and not is_income_public)
    or (entry.wording == example.wording and not is_wording_public)
}
