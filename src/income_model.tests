// Staff take long runs of random steps. After each, every example has to have the income in every
// year that a plain model gives it.
import random
import server/scenarios { TestClient, anonymous, kill, start }
import ../share/bands { new_scale }
import ../share/figures { Income }
import ./examples { delete_example, details_of, notice_of, set_published }
import ./fixing_scenes { budget_office, budget_scale, set_usual }
import ./incomes { seen_placement }
import ./main { play }
import ./years { draft_year, seen_year }
import ./guide

with scenarios

// `low` to `high` is the third band, which every example here is meant to reach.
table Year | number: Int | low: Int | high: Int {
  first    | 2027        | 53_501   | 78_100
  budget   | 2028        | 58_001   | 85_000
  later    | 2029        | 53_501   | 78_100
}

table Amount | dollars: Income {
  low        | 55_000
  middle     | 60_000
  high       | 80_000
}

type Person = aroha | hemi

type Step =
  | advance(Year)  // Starts it, or else publishes it, or else withdraws it.
  | delete(Year)
  | toggle(Person)  // Adds their example, or else publishes it, or else unpublishes it.
  | forget(Person)
  | set_usual(Person, Amount)
  | choose(Year, Person, Amount)
  | choose_usual(Year, Person)
  | restart

fn draw(edit rng: random.Rng) -> Step {
  (year, person, amount) =
    (Year.all[rng.below(3)], Person.all[rng.below(2)], Amount.all[rng.below(3)])
  match rng.below(20) {
    0..=3 => :advance(year)
    4..=5 => :delete(year)
    6..=9 => :toggle(person)
    10 => :forget(person)
    11..=14 => :set_usual(person, amount)
    15..=16 => :choose(year, person, amount)
    17..=18 => :choose_usual(year, person)
    else => :restart
  }
}

// ## The model

data Cell { year: Year, person: Person, income: Income, is_chosen: Bool, is_fixed: Bool = false }
data ModelExample { number: Int, usual: Income, is_published: Bool }

// `years` says whether each is published. There's a cell for each year and example.
data Model {
  years: Map<Year, Bool> = Map(),
  examples: Map<Person, ModelExample> = Map(),
  cells: List<Cell> = [],
  last_number: Int = 0,
}

fn Model.apply(edit self, step: Step) {
  match step {
    :advance(year) => if @years.get(year) is some(is_published) {
      @years[year] = not is_published
    } else {
      @start(year)
    }
    :delete(year) => if @years.get(year) == false {
      _ = @years.swap_remove(year)
      @cells.retain(it => it.year != year)
    }
    :toggle(person) => if edit @examples.get(person) is some(example) {
      example.is_published = not example.is_published
    } else {
      @add(person)
    }
    :forget(person) => {
      _ = @examples.swap_remove(person)
      @cells.retain(it => it.person != person)
    }
    :set_usual(person, amount) => if edit @examples.get(person) is some(example) {
      example.usual = amount.dollars
    }
    :choose(year, person, amount) => @choose(year, person, amount.dollars)
    :choose_usual(year, person) => @choose(year, person, @examples.get(person)?.usual else return)
    :restart => {}
  }

  for edit cell in @cells {
    example = @examples[cell.person]
    if not cell.is_chosen and not cell.is_fixed { cell.income = example.usual }
    if @years[cell.year] and example.is_published { cell.is_fixed = true }
  }
}

fn Model.start(edit self, year: Year) {
  previous = Year.all.last_where(it => it.number < year.number and @years.get(it) == true)
  @years[year] = false
  for person, example in @examples {
    chosen = @cells.first_where(it => it.year == previous and it.person == person and it.is_chosen)
    income = chosen?.income else example.usual
    @cells.push(Cell { year, person, income, is_chosen: chosen is not none })
  }
}

fn Model.add(edit self, person: Person) {
  @last_number += 1
  @examples[person] = ModelExample { number: @last_number, usual: 55_000, is_published: false }
  for year, _ in @years {
    @cells.push(Cell { year, person, income: 55_000, is_chosen: false })
  }
}

fn Model.choose(edit self, year: Year, person: Person, income: Income) {
  if not (year.low <= income <= year.high) { return }
  for edit cell in @cells {
    if cell.year == year and cell.person == person {
      cell.income = income
      cell.is_chosen = income != @examples[person].usual
    }
  }
}

// ## The server

// `model` is as it was before the step.
fn carry_out(tama: TestClient, wiri: TestClient, model: Model, step: Step) {
  match step {
    :advance(year) => match model.years.get(year) {
      none =>
        draft_year(tama, year.number, if year is :budget { budget_scale() } else { new_scale() })
      some(false) => tama.send(Server.years.publish(seen_year(tama, year.number)))
      some(true) => tama.send(Server.years.withdraw(seen_year(tama, year.number)))
    }
    :delete(year) => if model.years.get(year) == false {
      tama.send(Server.years.delete(seen_year(tama, year.number)))
    }
    :toggle(person) => if model.examples.get(person) is some(it) {
      set_published(wiri, it.number, not it.is_published)
    } else {
      _ = wiri.send(Server.examples.add(details_of("Hemi", :reaches, :third, 55_000)))
    }
    :forget(person) => if model.examples.get(person) is some(it) { delete_example(wiri, it.number) }
    :set_usual(person, amount) => if model.examples.get(person) is some(it) {
      set_usual(wiri, it.number, amount.dollars)
    }
    :choose(year, person, amount) => choose(wiri, model, year, person, amount.dollars)
    :choose_usual(year, person) => if model.examples.get(person) is some(it) {
      choose(wiri, model, year, person, it.usual)
    }
    :restart => {
      kill()
      start([])
    }
  }
}

fn choose(wiri: TestClient, model: Model, year: Year, person: Person, income: Income) {
  example = model.examples.get(person) else return
  if not model.years.has(year) { return }
  seen = seen_placement(wiri, example.number, year.number)
  notice = notice_of(wiri, example.number, it => { it.own_incomes[year.number] = income })
  reply = wiri.post_call(Server.incomes.set(seen, income, notice))
  expect (reply.status() == 200) == (year.low <= income <= year.high)
}

// What the example's screen shows, what its editor goes by, and what visitors read.
fn compare(wiri: TestClient, model: Model, cell: Cell) {
  (example, year) = (model.examples[cell.person], cell.year)
  expect seen_placement(wiri, example.number, year.number).value.income == cell.income

  settings = wiri.send(Server.incomes.settings(example.number))
  expect settings.first_where(it => it.year == year.number)?.own_income
    == (if cell.is_chosen or cell.is_fixed { some(cell.income) } else { none })

  if not model.years[year] { return }
  guide = anonymous().send(Server.guide.for_year(year.number)) else panic("a year was asked for")
  is_shown = example.is_published and year.low <= cell.income <= year.high
  expect guide.entries.first_where(it => it.number == example.number)?.income
    == (if is_shown { some(cell.income) } else { none })
}

test "whatever staff do, each year has the incomes that the model gives it" {
  set_time_limit(5m)
  play(() => {
    (tama, wiri) = budget_office()
    var model = Model {}
    set_up: List<Step> = [
      :advance(:first), :advance(:first), :advance(:budget), :toggle(:aroha), :toggle(:aroha),
    ]
    for step in set_up { model.apply(step) }

    var rng = random.new(each(1..=8))
    for _ in 0..150 {
      step = draw(edit rng)
      carry_out(tama, wiri, model, step)
      model.apply(step)
      for cell in model.cells { compare(wiri, model, cell) }
    }
  })
}
