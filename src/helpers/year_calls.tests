// What technical staff do to a year, without the page.
import calls { Edit, Seen }
import server/scenarios { TestClient }
import ../../share/bands { Rates, Scale }
import ../../share/tax_year { TaxYear }
import ../losses
import ../years { Year }

pub fn seen_year(staff: TestClient, year: TaxYear) -> Seen<Year> {
  Seen.of(staff.send(Server.years.one(year)))
}

pub fn change_of(was: Scale, now: Scale) -> Edit<Rates> {
  Edit.of(Rates { scale: was }, Rates { scale: now })
}

pub fn draft_year(technical: TestClient, year: TaxYear, scale: Scale) {
  _ = technical.send(Server.years.start(year, Rates { scale }))
}

pub fn publish_draft(technical: TestClient, year: TaxYear) {
  technical.send(Server.years.publish(seen_year(technical, year)))
}

// Starts it, and publishes it at once.
pub fn publish_year(technical: TestClient, year: TaxYear, scale: Scale) {
  draft_year(technical, year, scale)
  publish_draft(technical, year)
}

pub fn withdraw_year(technical: TestClient, year: TaxYear) {
  technical.send(Server.years.withdraw(seen_year(technical, year)))
}

// Whatever would be lost, they've been told.
pub fn delete_year(technical: TestClient, year: TaxYear) {
  loss = technical.send(Server.losses.of_year(year))
  technical.send(Server.years.delete(seen_year(technical, year), loss))
}
