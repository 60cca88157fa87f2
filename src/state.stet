// What the server saves, and the rules that it follows. Rows are held in memory, and each change is
// synced to a log on disk before the reply is sent.
import server/members
import server/private_rows { Private }
import server/saved_state
import server/store
import ../share/bands { Rates }
import ../share/correction { What }
import ../share/figures { Income }
import ../share/purpose { Purpose }
import ../share/tax_year { Span }
import ../share/wording { Version, Wording }
import ./facts
import ./roles { Role }
import ./rules

// A form shows the message that follows each `where`.
pub type UserName = Text
  where not it.is_blank() and it.char_count() <= 100, "Enter a name of up to 100 characters."

// An example has an income and a wording in every year. These words say where each came from:
// - The *usual* one is the example's, and a year has it unless it has its own.
// - A *chosen* one is what a writer set for that year, in place of the usual one.
// - A *fixed* one is what the year had when the example went out in it. Only a writer's choice for
//   that year changes it. One can be both chosen and fixed.
// - A year's *own* is one that's chosen or fixed. A new usual one doesn't reach it.
// - A *special* one is an own one that differs from the usual, or an income that's chosen. Merely
//   fixing one doesn't make it special, so publishing a year doesn't look like a colleague's edit.
// - A *stored* wording is an own one that has a row in `State.wordings`. A fixed wording only gets
//   a row when the usual one changes.
pub data Example {
  wording: Wording,
  usual_income: Income,
  is_published: Bool,
  span: Span = Span {},
}

// Whether it goes out with this year, which then fixes it, even if it misses its point there.
pub fn Example.is_published_in(self, year: Int) -> Bool { @is_published and @span.has(year) }

// The guide for one tax year. Its incomes are by example number, and are kept here because they can
// give a draft's limits away.
pub data Edition {
  rates: Rates,

  // The chosen ones, which a new year takes over.
  incomes: Map<Int, Income> = Map(),

  // Those of the examples that have been published in this year. Their wording is fixed too.
  fixed: Map<Int, Income> = Map(),
}

// This is none if the example follows its usual income in this year.
pub fn Edition.own_income(self, number: Int) -> Income? {
  if @incomes.get(number) is some(chosen) { return chosen }
  @fixed.get(number)
}

pub fn Edition.income_of(self, number: Int, example: Example) -> Income {
  @own_income(number) else example.usual_income
}

pub fn Edition.fix(edit self, number: Int, example: Example) {
  @fixed[number] = @income_of(number, example)
}

// Whether the example's income in this year does what this purpose says.
pub fn Edition.suits(self, number: Int, example: Example, purpose: Purpose) -> Bool {
  purpose.is_met(@rates.scale, @income_of(number, example))
}

// A row of `State.wordings`.
pub data OwnWording { wording: Wording }

pub type Action = started | changed | published | withdrew | deleted

// Something that was done to a year, with the rates that it then had.
pub data Event { at: Moment, user_id: Text, action: Action, rates: Rates }

// A change to a year that visitors had already read. Only staff see the particulars.
pub data Correction { at: Moment, what: What, particulars: Private<Particulars> }

// `was` and `now` are what visitors read of the example, if anything.
pub data Particulars { user_id: Text, was: Version? = none, now: Version? = none }

// The owner of every private row. access.stet says who may read them.
pub const office = "office"

pub type State {
  // By user id. Show these to others, and not email addresses.
  pub names: store.Table<Text, UserName> = store.Table(),

  // By tax year. Drafts have a table of their own, so that nothing a visitor asks for touches them.
  pub published: store.Table<Int, Edition> = store.Table(),
  pub drafts: store.Table<Int, Private<Edition>> = store.Table(),

  // By tax year, and then in the order that things happened.
  pub history: store.Table<(Int, Text), Private<Event>> = store.Table(),

  // By tax year, and then by how many it already had. They're apart from the history, so that a
  // writer's correction never stops technical staff.
  pub corrections: store.Table<(Int, Int), Correction> = store.Table(),

  pub examples: store.Table<Int, Example> = store.Table(),  // by number
  pub last_example_number: Int = 0,

  // By tax year and example number, for the years that don't have the usual wording. These are kept
  // out of the Edition, which is copied whole whenever it's read or saved.
  pub wordings: store.Table<(Int, Int), Private<OwnWording>> = store.Table(),

  // This is false until earlier_guides.stet has been through the rows.
  pub has_fixed_incomes: Bool = false,
}

pub State is store.Tables

pub const database = saved_state.Database<State>.new()

// Users sign in with an email address that they've shown is theirs. Their session is in a cookie.
pub const store_options: saved_state.Options = saved_state.Options {
  members: members.Options {
    token_transport: :cookie,
    names: :confirmed_emails,
    // So that an admin who leaves can be removed by another. Any admin can then demote or disable
    // the rest, so say that in your README.
    top_role: Role.admin.rank(),
  },
}

pub State is saved_state.Stored {
  keeps_members = true
  keeps_jobs = true
  staff_role = Role.admin.rank()  // Only admins can call an export that takes `Staff`.

  // This runs after every change, whichever mutation, job or sign-up made it. If a rule is broken,
  // nothing is saved. To add a rule, copy one of these, and test it in state.tests.
  fn rules(before: State, after: State, edit tx: saved_state.Tx) {
    // A new table won't compile until it's listed here. Give it a rule, or write `name: _`.
    State {
      names,
      history,
      corrections,
      published: _,
      drafts: _,
      examples: _,
      last_example_number: _,
      wordings: _,
      has_fixed_incomes: _,
    } = after

    reader = private_rows.read_as(office)

    may_set_names = tx.role == Role.admin.rank()
      or names.all_changes(before.names, (member_id, _, _) => member_id == tx.user_id)
    tx.guard_rule("only an admin can set someone else's name", may_set_names)

    may_set_rates =
      tx.role == Role.technical.rank() or rules.rates_are_unchanged(before, after, reader)
    kept_rates = tx.keeps_rule("only technical staff can change rates", may_set_rates)
    proved require kept_rates

    as_drafted = rules.years_are_published_as_drafted(before, after, reader)
    kept_as_drafted = tx.keeps_rule("a published year has the rates of its draft", as_drafted)
    proved require kept_as_drafted

    is_recorded = rules.rate_changes_are_recorded(before, after, reader)
    kept_recorded = tx.keeps_rule("every change of rates is recorded", is_recorded)
    proved require kept_recorded

    is_true = rules.new_entries_are_true(before, after, reader, tx)
    kept_true = tx.keeps_rule("a history entry says just what happened", is_true)
    proved require kept_true

    is_fixed = history.all_old_rows(before.history, _ => false)
    kept_fixed = tx.keeps_rule("the history never changes", is_fixed)
    proved require kept_fixed

    may_write = tx.role == Role.writer.rank() or rules.examples_are_unchanged(before, after, reader)
    kept_examples = tx.keeps_rule("only writers can change examples", may_write)
    proved require kept_examples

    from_published = rules.drafts_begin_from_published(before, after, reader)
    kept_from_published = tx.keeps_rule("a draft begins with what was published", from_published)
    proved require kept_from_published

    set_singly = rules.incomes_are_set_singly(before, after, reader)
    kept_singly = tx.keeps_rule("incomes are set one at a time, and make their point", set_singly)
    proved require kept_singly

    is_fixing = rules.publishing_fixes_incomes(before, after)
    kept_fixing = tx.keeps_rule("publishing fixes the incomes that go out", is_fixing)
    proved require kept_fixing

    stay_fixed = rules.fixed_incomes_stay(before, after, reader)
    kept_staying = tx.keeps_rule("a fixed income stays until another is chosen", stay_fixed)
    proved require kept_staying

    is_alone = rules.years_change_alone(before, after, reader)
    kept_alone = tx.keeps_rule("a change to one year leaves the rest alone", is_alone)
    proved require kept_alone

    is_cleared = rules.deleted_examples_leave_no_income(before, after, reader)
    kept_cleared = tx.keeps_rule("a deleted example leaves no income behind", is_cleared)
    proved require kept_cleared

    are_placed = rules.wordings_have_a_year_and_an_example(before, after)
    kept_placed = tx.keeps_rule("a wording goes with its year or its example", are_placed)
    proved require kept_placed

    is_open = rules.readings_change_with_a_correction(before, after, reader)
    kept_open = tx.keeps_rule("a published year only changes with a correction", is_open)
    proved require kept_open

    // That only looks at the rows that changed. This says the same of every year and example.
    if not tx.skips_proof {
      proved require facts.nothing_changed_unseen(before, after)
    }

    is_noted = rules.comparisons_change_with_a_correction(before, after)
    kept_noted = tx.keeps_rule("a comparison only comes or goes with a correction", is_noted)
    proved require kept_noted

    if not tx.skips_proof {
      proved require facts.no_comparison_changed_unseen(before, after)
    }

    is_announced = rules.reissues_are_corrections(before, after, reader)
    kept_announced = tx.keeps_rule("a year that's published again says so", is_announced)
    proved require kept_announced

    are_true = rules.new_corrections_are_true(before, after, reader, tx)
    kept_corrections_true = tx.keeps_rule("a correction says just what was done", are_true)
    proved require kept_corrections_true

    are_lasting = corrections.all_old_rows(before.corrections, _ => false)
    kept_lasting = tx.keeps_rule("a correction is never altered or removed", are_lasting)
    proved require kept_lasting

    is_unused = rules.numbers_are_never_reused(before, after)
    kept_unused = tx.keeps_rule("an example's number is never used again", is_unused)
    proved require kept_unused
  }

  fn invariants(before: State, after: State, edit checks: saved_state.Checks) {
    one_status = rules.years_have_one_status(before, after)
    kept_one_status = checks.keeps_rule("no year is both a draft and published", one_status)
    proved require kept_one_status

    // Neither the staff nor the rules above could look inside any other draft.
    is_owned =
      after.drafts.all_new_values(before.drafts, row => row.owner, owner => owner == office)
    kept_owned = checks.keeps_rule("the office owns every draft", is_owned)
    proved require kept_owned
  }
}
