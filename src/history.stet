// The record of what technical staff have done to each year.
import server/backend { Tx, User }
import server/private_rows { Private }
import ../share/bands { Rates }
import ./access
import ./account
import ./facts
import ./state { Event, State, office }

pub type Action = state.Action

// An event as staff see it. `rates` are the year's rates once the action was done.
pub data StaffEvent { at: Moment, name: Text, action: Action, rates: Rates }

pub fn record(edit db: State, edit tx: Tx, year: Int, action: Action, rates: Rates) {
  event = Event { at: tx.now, user_id: tx.user_id, action, rates }
  db.history.insert((year, tx.new_id()), Private(office, event))
}

// The oldest entry comes first.
export query of_year(user: User, db: State, year: Int) -> List<StaffEvent> {
  claim succeeds == facts.is_staff(user)
  claim if succeeds {
    every entry in result {
      any key: (Int, Text) { key.0 == year and event_due(db, key) == entry }
    }
  }

  claim if succeeds {
    every id: Text {
      if event_due(db, (year, id)) is some(due) { result.has(due) }
    }
  }

  access.history(db, user, year).map(event => StaffEvent {
    at: event.at,
    name: account.name_of(db, event.user_id),
    action: event.action,
    rates: event.rates,
  })
}

// The years of which only the history is left, with the newest first.
export query deleted_years(user: User, db: State) -> List<Int> {
  claim succeeds == facts.is_staff(user)
  claim if succeeds {
    every year: Int {
      result.has(year)
        == (not facts.is_published(db, year)
          and db.drafts.row(year) is none
          and any key: (Int, Text) { key.0 == year and db.history.row(key) is not none })
    }
  }

  access.permit(user, :see_drafts)
  keys = db.history.all().keys()
  var years = List<Int>()
  for done, (year, _) in keys {
    invariant every listed: Int {
      years.has(listed) == any key in keys[..done] { key.0 == listed }
    }

    if not years.has(year) { years.push(year) }
  }

  years.filter(year => not db.published.has(year) and not db.drafts.has(year)).reversed()
}

spec fn event_due(db: State, key: (Int, Text)) -> StaffEvent? {
  event = try facts.event(db, key)
  StaffEvent {
    at: event.at,
    name: db.names.row(event.user_id) else "",
    action: event.action,
    rates: event.rates,
  }
}
