// The corrections that each year has had since it was first published.
import time
import tzdata
import server/backend { Tx, User }
import server/private_rows { Private }
import ../share/correction { Note, What }
import ./access
import ./account
import ./facts
import ./state { Correction, Particulars, State, office }

// A correction as staff see it.
pub data Entry { note: Note, name: Text }

const new_zealand = tzdata.load("Pacific/Auckland") else panic("that's a zone")

fn note_of(correction: Correction) -> Note {
  Note { date: new_zealand.to_local(correction.at).date, what: correction.what }
}

// What a year's guide ends with. The newest comes first.
pub fn notes(db: State, year: Int) -> List<Note> {
  db.corrections.all().under(year).values().reversed().map(note_of)
}

// The newest comes first.
export query of_year(user: User, db: State, year: Int) -> List<Entry> {
  claim succeeds == facts.is_staff(user)

  access.permit(user, :see_drafts)
  db.corrections.all().under(year).values().reversed().map(correction => {
    particulars = access.open(user, correction.particulars) else panic("the office owns them all")
    Entry { note: note_of(correction), name: account.name_of(db, particulars.user_id) }
  })
}

// For a year that's being published, before that's in its history.
pub fn record_if_reissued(edit db: State, edit tx: Tx, user: User, year: Int) {
  if access.history(db, user, year).any(event => event.action is :published) {
    add(edit db, tx.now, year, :reissued, Particulars { user_id: tx.user_id })
  }
}

fn add(edit db: State, at: Moment, year: Int, what: What, particulars: Particulars) {
  correction = Correction { at, what, particulars: Private(office, particulars) }
  db.corrections.insert((year, db.corrections.count_under(year)), correction)
}

test "a correction's date turns at midnight in New Zealand, in summer and in winter" {
  text = each("2027-01-09T00:00:00+13:00", "2027-07-09T00:00:00+12:00")
  midnight = time.parse(text) else panic("that's a time")
  particulars = Private(office, Particulars { user_id: "ann" })
  days = [midnight - 1s, midnight].map(
    at => note_of(Correction { at, what: :reissued, particulars }).date.day
  )
  expect days == [8, 9]
}
