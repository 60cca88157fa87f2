// Staff take long runs of random steps. After each, every example has to have the income and the
// wording in every year that a plain model gives it, and every year its comparison and corrections.
import calls { Edit }
import random
import test_tabs { BrowserTab, css }
import server/scenarios { TestClient, anonymous, kill, start, wait }
import ../share/bands { Scale, budget_scale, new_scale }
import ../share/correction { Effect, Notice }
import ../share/figures { Income, dollars }
import ../share/purpose { Target }
import ../share/tax_year { Span, TaxYear }
import ../share/wording { Title, Version, Wording }
import ./examples { Details }
import ./guide
import ./incomes
import ./main { play }
import ./wordings
import ./years
import ./helpers/example_calls { details_of, seen_example, seen_placement, version_in }
import ./helpers/offices { budget_office }
import ./helpers/screens { asked_to_delete, asked_to_publish, first_year, last_year }
import ./helpers/year_calls { delete_year, draft_year, publish_draft, withdraw_year }

with scenarios, test_tabs

// `low` to `high` is the third band, and no amount here goes past the fourth.
table Year | number: TaxYear | low: Int | high: Int {
  first    | 2027            | 53_501   | 78_100
  budget   | 2028            | 58_001   | 85_000
  later    | 2029            | 53_501   | 78_100
}

fn Year.scale(self) -> Scale {
  if self is :budget { budget_scale() } else { new_scale() }
}

table Amount | dollars: Income {
  low        | 55_000
  middle     | 60_000
  high       | 80_000
}

table Words | title: Title | target: Target {
  plain     | "Aroha"      | :third
  mended    | "Aroha Rata" | :third
  higher    | "Dr Rata"    | :fourth
}

fn Words.wording(self) -> Wording { details_of(@title, :reaches, @target, 1).wording }

type Person = aroha | hemi

// What a writer changes in the editor.
data Rewrite {
  words: Words? = none,
  amount: Amount? = none,
  span: Span? = none,
  ticked: List<Year> = [],
}

type Step =
  | advance(Year)  // Starts it, or else publishes it, or else withdraws it.
  | delete(Year)
  | toggle(Person)  // Adds their example, or else publishes it, or else unpublishes it.
  | forget(Person)
  | save(Person, Rewrite)
  | choose(Year, Person, Amount?)  // With no amount, it chooses the usual income.
  | word(Year, Person, Words, Amount)
  | restart

fn draw(edit rng: random.Rng, model: Model) -> Step {
  (year, person) = (Year.all[rng.below(3)], Person.all[rng.below(2)])
  (amount, words) = (Amount.all[rng.below(3)], Words.all[rng.below(3)])
  spans = [
    Span {},
    Span { first: year.number },
    Span { last: year.number },
    Span { first: year.number, last: year.number },
  ]
  var ticked = List<Year>()
  for cell in model.cells {
    if cell.person == person and cell.is_fixed and rng.below(2) == 0 { ticked.push(cell.year) }
  }

  match rng.below(30) {
    0..=4 => :advance(year)
    5..=6 => :delete(year)
    7..=11 => :toggle(person)
    12 => :forget(person)
    13..=15 => :save(person, Rewrite { amount })
    16..=18 => :save(person, Rewrite { words, ticked })
    19 => :save(person, Rewrite { span: spans[rng.below(4)] })
    20..=21 => :save(person, Rewrite { words, amount, span: spans[rng.below(2)], ticked })
    22..=23 => :choose(year, person, amount)
    24..=25 => :choose(year, person, none)
    26..=28 => :word(year, person, words, amount)
    else => :restart
  }
}

// ## The model

data Cell {
  year: Year,
  person: Person,
  income: Income,
  words: Words,
  is_chosen: Bool = false,
  is_worded: Bool = false,
  is_fixed: Bool = false,
}

fn Cell.makes_its_point(self) -> Bool {
  if @words is :higher { @income > @year.high } else { @year.low <= @income <= @year.high }
}

data ModelExample {
  number: Int,
  usual: Income = 55_000,
  words: Words = :plain,
  span: Span = Span {},
  is_published: Bool = false,
}

fn ModelExample.goes_out_in(self, year: Year) -> Bool {
  @is_published and (@span.first else 0) <= year.number <= (@span.last else 9999)
}

// `years` says whether each is published. There's a cell for each year and example. `corrections`
// has the newest first, for each year that has ever been published.
data Model {
  years: Map<Year, Bool> = Map(),
  examples: Map<Person, ModelExample> = Map(),
  cells: List<Cell> = [],
  corrections: Map<Year, List<Text>> = Map(),
  last_number: Int = 0,
}

// The year that visitors see this one compared with, if any.
fn Model.compared_with(self, year: Year) -> Year? {
  Year.all.first_where(it => it.number + 1 == year.number and @years.get(it) == true)
}

fn Model.cell(self, year: Year, person: Person) -> Cell? {
  @cells.first_where(it => it.year == year and it.person == person)
}

// What visitors read.
fn Model.shown(self, year: Year, person: Person) -> (Words, Income)? {
  cell = try @cell(year, person)
  is_shown = @years[year] and @examples[person].goes_out_in(year) and cell.makes_its_point()
  if is_shown { (cell.words, cell.income) } else { none }
}

fn Model.other_drafts(self, year: Year) -> List<Year> {
  Year.all.filter(it => it != year and @years.get(it) == false)
}

// What the question before publishing a draft has to list.
fn Model.to_check(self, year: Year) -> List<Cell> {
  if @other_drafts(year).is_empty() { return [] }
  @cells.sorted_by(cell => @examples[cell.person].number).filter(cell => {
    example = @examples[cell.person]
    public = Year.all.filter_map(other => @shown(other, cell.person))
    is_new_income = cell.income == example.usual and not public.any(it => it.1 == cell.income)
    is_new_wording = cell.words == example.words and not public.any(it => it.0 == cell.words)
    cell.year == year
      and example.goes_out_in(year)
      and cell.makes_its_point()
      and (is_new_income or is_new_wording)
  })
}

// The incomes and the wordings that deleting a draft would erase, by example number.
fn Model.loss(self, year: Year) -> (Map<Int, Income>, Map<Int, Words>) {
  var incomes = Map<Int, Income>(), words = Map<Int, Words>()
  for cell in @cells.filter(it => it.year == year) {
    example = @examples[cell.person]
    if cell.income != example.usual { incomes[example.number] = cell.income }
    if cell.words != example.words { words[example.number] = cell.words }
  }

  (incomes, words)
}

// `told` is what the writer has to be asked about.
data Outcome { is_accepted: Bool, told: Map<Int, Effect> = Map() }

fn Model.apply(edit self, step: Step) -> Outcome {
  before = copy self
  @change(step)
  for edit cell in @cells {
    example = @examples[cell.person]
    if not cell.is_chosen and not cell.is_fixed { cell.income = example.usual }
    if not cell.is_worded and not cell.is_fixed { cell.words = example.words }
    if @years[cell.year] and example.goes_out_in(cell.year) { cell.is_fixed = true }
  }

  if @cells.any(cell => is_aimed_at(step, cell) and not cell.makes_its_point()) {
    self = before
    return Outcome { is_accepted: false }
  }

  Outcome { is_accepted: true, told: @correct(before) }
}

fn is_aimed_at(step: Step, cell: Cell) -> Bool {
  match step {
    :save(person, rewrite) => cell.person == person and rewrite.ticked.has(cell.year)
    :choose(year, person, _) | :word(year, person, _, _) =>
      cell.person == person and cell.year == year
    else => false
  }
}

fn Model.correct(edit self, before: Model) -> Map<Int, Effect> {
  var told = Map<Int, Effect>()
  for year in Year.all {
    if @years.get(year) != true { continue }
    if before.years.get(year) != true {
      if edit @corrections.get(year) is some(made) {
        made.insert(0, "reissued")
      } else {
        @corrections[year] = []
      }

      continue
    }

    if @compared_with(year) != before.compared_with(year) {
      change = if @compared_with(year) is none { "removed" } else { "added" }
      @corrections[year].insert(0, "comparison {change}")
    }

    for person, example in before.examples {
      (change, words, effect) = match (before.shown(year, person), @shown(year, person)) {
        (none, some(now)) => ("added", now.0, Effect.shown(now.1))
        (some(was), some(now)) if was != now => ("changed", now.0, Effect.shown(now.1))
        (some(was), none) => ("removed", was.0, Effect.removed)
        else => continue
      }

      @corrections[year].insert(0, "{example.number} {words.title} {change}")
      told[year.number] = effect
    }
  }

  told
}

fn Model.change(edit self, step: Step) {
  match step {
    :advance(year) => if @years.get(year) is some(is_published) {
      @years[year] = not is_published
    } else {
      @start(year)
    }
    :delete(year) => if @years.get(year) == false {
      _ = @years.swap_remove(year)
      @cells.retain(it => it.year != year)
    }
    :toggle(person) => if edit @examples.get(person) is some(example) {
      example.is_published = not example.is_published
    } else {
      @add(person)
    }
    :forget(person) => {
      _ = @examples.swap_remove(person)
      @cells.retain(it => it.person != person)
    }
    :save(person, rewrite) => if edit @examples.get(person) is some(example) {
      example.usual = rewrite.amount?.dollars else example.usual
      example.words = rewrite.words else example.words
      example.span = rewrite.span else example.span
    }
    else => {}
  }

  for edit cell in @cells {
    if not is_aimed_at(step, cell) { continue }
    example = @examples[cell.person]
    match step {
      :choose(_, _, amount) => cell.choose(amount?.dollars else example.usual, example)
      :word(_, _, words, amount) => {
        if amount.dollars != cell.income { cell.choose(amount.dollars, example) }
        cell.words = words
        cell.is_worded = words != example.words
      }
      else => cell.words = example.words
    }
  }
}

fn Cell.choose(edit self, income: Income, example: ModelExample) {
  @income = income
  @is_chosen = income != example.usual
}

fn Model.start(edit self, year: Year) {
  previous = Year.all.last_where(it => it.number < year.number and @years.get(it) == true)
  @years[year] = false
  for person, example in @examples {
    chosen = @cells.first_where(it => it.year == previous and it.person == person and it.is_chosen)
    income = chosen?.income else example.usual
    @cells.push(Cell { year, person, income, words: example.words, is_chosen: chosen is not none })
  }
}

fn Model.add(edit self, person: Person) {
  @last_number += 1
  @examples[person] = ModelExample { number: @last_number }
  for year, _ in @years {
    @cells.push(Cell { year, person, income: 55_000, words: :plain })
  }
}

// ## The server

// Does what technical staff do, or adds an example. Returns the number of the example that a writer
// has to change instead, if any. `model` is as it was before the step.
fn begin(tama: TestClient, wiri: TestClient, model: Model, step: Step) -> Int? {
  match step {
    :advance(year) => match model.years.get(year) {
      none => draft_year(tama, year.number, year.scale())
      some(false) => publish_draft(tama, year.number)
      some(true) => withdraw_year(tama, year.number)
    }
    :delete(year) => if model.years.get(year) == false { delete_year(tama, year.number) }
    :toggle(person) if not model.examples.has(person) =>
      _ = wiri.send(Server.examples.add(details_of("Aroha", :reaches, :third, 55_000)))
    :toggle(person) | :forget(person) | :save(person, _) =>
      return model.examples.get(person)?.number
    :choose(year, person, _) | :word(year, person, _, _) => if model.years.has(year) {
      return model.examples.get(person)?.number
    }
    :restart => {
      kill()
      start([])
    }
  }

  none
}

fn send(wiri: TestClient, number: Int, step: Step, notice: Notice?) -> Bool {
  seen = seen_example(wiri, number)
  was = seen.value.details
  reply = match step {
    :toggle(_) if seen.value.is_published => wiri.post_call(Server.examples.unpublish(seen, notice))
    :toggle(_) => wiri.post_call(Server.examples.publish(seen, notice))
    :save(_, it) => {
      now = Details {
        wording: it.words?.wording() else was.wording,
        income: it.amount?.dollars else was.income,
        span: it.span else was.span,
      }

      ticked =
        Map.of(it.ticked, year => (Int(year.number), version_in(wiri, number, year.number).wording))
      wiri.post_call(Server.examples.save(number, Edit.of(was, now), ticked, notice))
    }
    :choose(year, _, amount) => {
      placement = seen_placement(wiri, number, year.number)
      wiri.post_call(Server.incomes.set(placement, amount?.dollars else was.income, notice))
    }
    :word(year, _, words, amount) => {
      change = Edit.of(version_in(wiri, number, year.number), Version {
        wording: words.wording(),
        income: amount.dollars,
      })

      wiri.post_call(Server.wordings.set(number, year.number, change, notice))
    }
    else => wiri.post_call(Server.examples.delete(seen, notice))
  }

  expect reply.status() < 500
  reply.status() == 200
}

// What the example's screen shows, what its editor goes by, and what visitors read.
fn compare(wiri: TestClient, model: Model) {
  for cell in model.cells {
    (number, year) = (model.examples[cell.person].number, cell.year.number)
    expect seen_placement(wiri, number, year).value.income == cell.income
    expect version_in(wiri, number, year).wording == cell.words.wording()

    setting = wiri.send(Server.incomes.settings(number)).first_where(it => it.year == year)
    expect setting?.own_income
      == (if cell.is_chosen or cell.is_fixed { some(cell.income) } else { none })
    expect setting?.own_wording
      == (if cell.is_worded or cell.is_fixed { some(cell.words.wording()) } else { none })
  }

  for year, is_published in model.years {
    if not is_published { continue }
    book = anonymous().send(Server.guide.for_year(year.number)) else panic("a year was asked for")
    due = Person.all.filter_map(person => {
      (words, income) = try model.shown(year, person)
      guide.Entry { number: model.examples[person].number, wording: words.wording(), income }
    })

    expect book.entries == due.sorted_by(it => it.number)
    expect book.year_before?.scale == model.compared_with(year)?.scale()
    expect model.corrections[year] == book.corrections.map(note => match note.what {
      :reissued => Text("reissued")
      :amended(it) => "{it.number} {it.title} {it.change.name}"
      :comparison_added => "comparison added"
      :comparison_removed => "comparison removed"
    })
  }
}

// The model of `budget_office`.
fn opening_model() -> Model {
  var model = Model {}
  set_up: List<Step> = [
    :advance(:first), :advance(:first), :advance(:budget), :toggle(:aroha), :toggle(:aroha),
  ]
  for step in set_up { _ = model.apply(step) }
  model
}

test "whatever staff do, each year has the examples and corrections that the model gives it" {
  set_time_limit(5m)
  play(() => {
    (tama, wiri) = budget_office()
    var model = opening_model(), rng = random.new(each(1..=12))
    for _ in 0..200 {
      step = draw(edit rng, model)
      changed = begin(tama, wiri, model, step)
      Outcome { is_accepted, told } = model.apply(step)
      if changed is some(number) {
        if not told.is_empty() { expect not send(wiri, number, step, none) }
        notice = if told.is_empty() { none } else { some(Notice { told, reason: "A test" }) }
        expect send(wiri, number, step, notice) == is_accepted
      }

      compare(wiri, model)
    }
  })
}

// ## The page

fn type_words(tab: BrowserTab, words: Words) {
  tab.type("Title", words.title)
  tab.type("Band", "the {words.target.name} band")
}

// Goes as far as any question.
fn press(tab: BrowserTab, was: Details, number: Int, step: Step) {
  match step {
    :save(_, it) => {
      tab.visit("/examples/{number}/edit")
      if it.words is some(words) { type_words(tab, words) }
      if it.amount is some(amount) { tab.type("Usual income, in dollars", "{amount.dollars}") }
      if it.span is some(span) {
        for (field, year) in [(first_year, span.first), (last_year, span.last)] {
          tab.type(field, if year is some(known) { "{known}" } else { "" })
        }
      }

      for year in it.ticked { tab.click("Use it in {tax_year.label(year.number)} too") }
      tab.click("Save")
    }
    :choose(year, _, amount) => {
      tab.visit("/examples/{number}?year={year.number}")
      tab.type("Income for example {number}", "{amount?.dollars else was.income}")
      tab.click(css("form button:not(.link)"))
    }
    :word(year, _, words, amount) => {
      tab.visit("/examples/{number}/years/{year.number}")
      type_words(tab, words)
      tab.type("Income, in dollars", "{amount.dollars}")
      tab.click(css("form button.primary"))
    }
    else => {
      tab.visit("/examples/{number}")
      tab.click(
        if step is :forget(_) {
          css("main > header .ghost")
        } else {
          css("main > header > button:last-child")
        }
      )
    }
  }
}

// The page works out for itself which years to ask about, and the server refuses any other list.
test "the page asks for a reason just when the model needs one, and the server accepts it" {
  set_time_limit(5m)
  play(() => {
    (tama, wiri) = budget_office()
    var model = opening_model(), rng = random.new(each(101..=106))
    tab = wiri.open_tab("/")
    tab.set_allowed(:dialogs, true)
    for _ in 0..50 {
      step = draw(edit rng, model)
      changed = begin(tama, wiri, model, step)
      Outcome { is_accepted, told } = model.apply(step)
      number = changed else continue
      press(tab, wiri.send(Server.examples.one(number)).details, number, step)
      expect tab.is_visible("Reason") == not told.is_empty()
      if not told.is_empty() { tab.type("Reason", "A test") }
      if tab.count(css("dialog")) > 0 { tab.click(css("dialog button:last-child")) }
      if not is_accepted and step is :save(_, _) { tab.click("Cancel") }
      wait(2s)
      compare(wiri, model)
    }
  })
}

// Takes a step without the page.
fn take_step(tama: TestClient, wiri: TestClient, edit model: Model, step: Step) {
  changed = begin(tama, wiri, model, step)
  Outcome { is_accepted, told } = model.apply(step)
  notice = if told.is_empty() { none } else { some(Notice { told, reason: "A test" }) }
  if changed is some(number) { expect send(wiri, number, step, notice) == is_accepted }
}

test "whatever staff have done, the Publish question lists just the examples that the model does" {
  set_time_limit(5m)
  play(() => {
    (tama, wiri) = budget_office()
    var model = opening_model(), rng = random.new(each(201..=206)), listed = 0
    for _ in 0..200 {
      step = draw(edit rng, model)
      take_step(tama, wiri, edit model, step)
      year = Year.all[rng.below(Year.all.size)]
      if model.years.get(year) != false or rng.below(2) == 0 { continue }

      (tab, due) = (asked_to_publish(tama, year.number), model.to_check(year))
      shown = tab.texts(css("dialog li"))
      expect shown.size == due.size
      for at, cell in due {
        expect shown[at].starts_with(
          "Example {model.examples[cell.person].number} {cell.words.title} {dollars(cell.income)},"
        )
      }

      named = Year.all.filter(it => tab.has_text(css("dialog p"), tax_year.label(it.number)))
      expect named == (if due.is_empty() { [] } else { model.other_drafts(year) })
      listed += due.size
      tab.close()
    }

    expect listed > 0
  })
}

fn count_in(tab: BrowserTab, what: Str) -> Int {
  if tab.has_text(css("dialog"), "2 examples' {what}s will be lost") { return 2 }
  if tab.has_text(css("dialog"), "1 example's {what} will be lost") { 1 } else { 0 }
}

test "whatever writers do while the question is open, a draft is deleted just if it loses the same" {
  set_time_limit(5m)
  play(() => {
    (tama, wiri) = budget_office()
    var model = opening_model(), rng = random.new(each(301..=304)), outcomes = Set<Bool>()
    for _ in 0..200 {
      step = draw(edit rng, model)
      take_step(tama, wiri, edit model, step)
      year = Year.all[rng.below(Year.all.size)]
      if model.years.get(year) != false or rng.below(3) > 0 { continue }

      (tab, told) = (asked_to_delete(tama, year.number), model.loss(year))
      expect (count_in(tab, "income"), count_in(tab, "wording")) == (told.0.size, told.1.size)
      for _ in 0..4 {
        // Aiming at this year makes a refusal likelier.
        meanwhile: Step = match draw(edit rng, model) {
          :advance(_) | :delete(_) | :restart => continue
          :choose(_, person, amount) => :choose(year, person, amount)
          :word(_, person, words, amount) => :word(year, person, words, amount)
          other => other
        }

        take_step(tama, wiri, edit model, meanwhile)
      }

      if rng.below(2) == 0 { wait(3s) }
      tab.click("Delete")
      is_deleted = not tama.send(Server.years.list()).any(it => it.year == year.number)
      expect is_deleted == (model.loss(year) == told)
      if is_deleted { _ = model.apply(:delete(year)) }
      compare(wiri, model)
      _ = outcomes.add(is_deleted)
      tab.close()
    }

    expect outcomes.size == 2
  })
}
