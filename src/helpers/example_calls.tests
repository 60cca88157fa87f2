// What writers read of an example and do to it, without the page.
import calls { Edit, Seen }
import server/scenarios { TestClient }
import ../../share/correction { Effect, Notice }
import ../../share/figures { Income }
import ../../share/purpose { Aim, Purpose, Target }
import ../../share/tax_year { Span }
import ../../share/wording { Title, Version, Wording }
import ../example_years { Placement }
import ../examples { Details, StaffExample }
import ../incomes
import ../review
import ../wordings
import ../years { Year }

pub fn details_of(title: Title, aim: Aim, target: Target, income: Income) -> Details {
  wording = Wording {
    title,
    purpose: Purpose { aim, target },
    story: "In the [year] tax year, their taxable income is [income].",
    lesson: "Only the [income in band] above [threshold] is taxed at [band rate].",
  }

  Details { wording, income }
}

// $50,000 is in the third band of the old scale, and the second of the new one.
pub fn aroha() -> Details { details_of("Aroha's pay rise", :reaches, :third, 50_000) }

// ## Reading it

pub fn seen_example(staff: TestClient, number: Int) -> Seen<StaffExample> {
  Seen.of(staff.send(Server.examples.one(number)))
}

pub fn seen_placement(staff: TestClient, number: Int, year: Int) -> Seen<Placement> {
  placements = staff.send(Server.incomes.by_year(number))
  Seen.of(placements.first_where(it => it.year == year) else panic("there's no such year"))
}

// Each year with its income there, and the newest first.
pub fn incomes_of(staff: TestClient, number: Int) -> List<(Int, Int)> {
  staff.send(Server.incomes.by_year(number)).map(it => (it.year, Int(it.income)))
}

pub fn version_in(writer: TestClient, number: Int, year: Int) -> Version {
  example = writer.send(Server.examples.one(number))
  Version {
    wording: example.special_wordings.get(year) else example.details.wording,
    income: example.special_incomes.get(year) else example.details.income,
  }
}

pub fn title_in(staff: TestClient, number: Int, year: Int) -> Text? {
  report = try staff.send(Server.review.for_year(year))
  (report.misses + report.fits + report.absent).first_where(
    it => it.number == number
  )?.wording.title
}

// ## The notice that a correction needs

// What a writer would send with a change that makes this of the example. It's none if no published
// year would read differently.
pub fn notice_of(staff: TestClient, number: Int, change: fn(edit StaffExample)) -> Notice? {
  was = staff.send(Server.examples.one(number))
  var now = copy was, told = Map<Int, Effect>()
  change(edit now)
  for year in staff.send(Server.years.list()).filter(it => not it.is_draft) {
    (before, after) = (read_in(was, year), read_in(now, year))
    if before == after { continue }
    told[year.year] = if after is some(version) { :shown(version.income) } else { :removed }
  }

  if told.is_empty() { none } else { Notice { told, reason: "A test" } }
}

fn read_in(example: StaffExample, year: Year) -> Version? {
  wording = example.special_wordings.get(year.year) else example.details.wording
  income = example.special_incomes.get(year.year) else example.details.income
  is_shown = example.is_published
    and example.details.span.has(year.year)
    and wording.purpose.is_met(year.rates.scale, income)
  if is_shown { Version { wording, income } } else { none }
}

pub fn told_of(staff: TestClient, number: Int, is_published: Bool = true) -> Notice? {
  notice_of(staff, number, it => { it.is_published = is_published })
}

// ## Publishing and deleting it

// Returns its number.
pub fn publish_example(writer: TestClient, details: Details) -> Int {
  number = writer.send(Server.examples.add(details))
  set_published(writer, number, true)
  number
}

pub fn set_published(writer: TestClient, number: Int, is_published: Bool) {
  (seen, notice) = (seen_example(writer, number), told_of(writer, number, is_published))
  if is_published {
    writer.send(Server.examples.publish(seen, notice))
  } else {
    writer.send(Server.examples.unpublish(seen, notice))
  }
}

pub fn delete_example(writer: TestClient, number: Int) {
  writer.send(Server.examples.delete(seen_example(writer, number), told_of(writer, number, false)))
}

// ## Changing its details

// With no notice, this fails if the change would be a correction.
pub fn edit_details(
  writer: TestClient,
  number: Int,
  change: fn(edit Details),
  notice: Notice? = none,
) {
  was = writer.send(Server.examples.one(number)).details
  var now = copy was
  change(edit now)
  _ = writer.send(Server.examples.save(number, Edit.of(was, now), notice: notice))
}

pub fn set_usual_income(writer: TestClient, number: Int, income: Income) {
  edit_details(writer, number, it => { it.income = income })
}

pub fn set_usual_title(writer: TestClient, number: Int, title: Title) {
  edit_details(writer, number, it => { it.wording.title = title })
}

pub fn set_span(writer: TestClient, number: Int, span: Span) {
  notice = notice_of(writer, number, it => { it.details.span = span })
  edit_details(writer, number, it => { it.span = span }, notice: notice)
}

// ## Changing one year

pub fn set_income(writer: TestClient, number: Int, year: Int, income: Income) {
  notice = notice_of(writer, number, it => { it.special_incomes[year] = income })
  writer.send(Server.incomes.set(seen_placement(writer, number, year), income, notice))
}

pub fn set_version(writer: TestClient, number: Int, year: Int, now: Version) {
  notice = notice_of(writer, number, it => {
    it.special_wordings[year] = now.wording
    it.special_incomes[year] = now.income
  })

  _ = writer.send(
    Server.wordings.set(number, year, Edit.of(version_in(writer, number, year), now), notice)
  )
}

pub fn set_title_in(writer: TestClient, number: Int, year: Int, title: Title) {
  var now = version_in(writer, number, year)
  now.wording.title = title
  set_version(writer, number, year, now)
}
