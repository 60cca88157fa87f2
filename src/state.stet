// What the server saves, and the rules that it follows. Rows are held in memory, and each change is
// synced to a log on disk before the reply is sent.
import server/members
import server/private_rows { Private }
import server/saved_state
import server/store
import ../share/bands { Rates }
import ../share/correction { What }
import ../share/figures { Income }
import ../share/purpose { Purpose }
import ../share/tax_year { Span }
import ../share/wording { Version, Wording }
import ./facts
import ./roles { Role }
import ./rules

// A form shows the message that follows each `where`.
pub type UserName = Text
  where not it.is_blank() and it.char_count() <= 100, "Enter a name of up to 100 characters."

// An example has an income and a wording in every year. These words say where each came from:
// - The *usual* one is the example's, and a year has it unless it has its own.
// - A *chosen* one is what a writer set for that year, in place of the usual one.
// - A *fixed* one is what the year had when the example went out in it. Only a writer's choice for
//   that year changes it. One can be both chosen and fixed.
// - A year's *own* is one that's chosen or fixed. A new usual one doesn't reach it.
// - A *special* one is an own one that differs from the usual, or an income that's chosen. Merely
//   fixing one doesn't make it special, so publishing a year doesn't look like a colleague's edit.
// - A *stored* wording is an own one that has a row in `State.wordings`. A fixed wording only gets
//   a row when the usual one changes.
pub data Example {
  wording: Wording,
  usual_income: Income,
  is_published: Bool,
  span: Span = Span {},
}

// Whether it goes out with this year, which then fixes it, even if it misses its point there.
pub fn Example.is_published_in(self, year: Int) -> Bool { @is_published and @span.has(year) }

// The guide for one tax year. Its incomes are by example number, and are kept here because they can
// give a draft's limits away.
pub data Edition {
  rates: Rates,

  // The chosen ones, which a new year takes over.
  incomes: Map<Int, Income> = Map(),

  // Those of the examples that have been published in this year. Their wording is fixed too.
  fixed: Map<Int, Income> = Map(),
}

// This is none if the example follows its usual income in this year.
pub fn Edition.own_income(self, number: Int) -> Income? {
  if @incomes.get(number) is some(chosen) { return chosen }
  @fixed.get(number)
}

pub fn Edition.income_of(self, number: Int, example: Example) -> Income {
  @own_income(number) else example.usual_income
}

pub fn Edition.fix(edit self, number: Int, example: Example) {
  @fixed[number] = @income_of(number, example)
}

// Whether the example's income in this year does what this purpose says.
pub fn Edition.suits(self, number: Int, example: Example, purpose: Purpose) -> Bool {
  purpose.is_met(@rates.scale, @income_of(number, example))
}

// A row of `State.wordings`.
pub data OwnWording { wording: Wording }

pub type Action = started | changed | published | withdrew | deleted

// Something that was done to a year, with the rates that it then had.
pub data Event { at: Moment, user_id: Text, action: Action, rates: Rates }

// A change to a year that visitors had already read. Only staff see the particulars.
pub data Correction { at: Moment, what: What, particulars: Private<Particulars> }

// `was` and `now` are what visitors read of the example, if anything.
pub data Particulars { user_id: Text, was: Version? = none, now: Version? = none }

// The owner of every private row. access.stet says who may read them.
pub const office = "office"

pub type State {
  // By user id. Show these to others, and not email addresses.
  pub names: store.Table<Text, UserName> = store.Table(),

  // By tax year. Drafts have a table of their own, so that nothing a visitor asks for touches them.
  pub published: store.Table<Int, Edition> = store.Table(),
  pub drafts: store.Table<Int, Private<Edition>> = store.Table(),

  // By tax year, and then in the order that things happened.
  pub history: store.Table<(Int, Text), Private<Event>> = store.Table(),

  // By tax year, and then by how many it already had. They're apart from the history, so that a
  // writer's correction never stops technical staff.
  pub corrections: store.Table<(Int, Int), Correction> = store.Table(),

  pub examples: store.Table<Int, Example> = store.Table(),  // by number
  pub last_example_number: Int = 0,

  // By tax year and example number, for the years that don't have the usual wording. These are kept
  // out of the Edition, which is copied whole whenever it's read or saved.
  pub wordings: store.Table<(Int, Int), Private<OwnWording>> = store.Table(),

  // This is false until earlier_guides.stet has been through the rows.
  pub has_fixed_incomes: Bool = false,
}

pub State is store.Tables

pub const database = saved_state.Database<State>.new()

// Users sign in with an email address that they've shown is theirs. Their session is in a cookie.
pub const store_options: saved_state.Options = saved_state.Options {
  members: members.Options {
    token_transport: :cookie,
    names: :confirmed_emails,
    // So that an admin who leaves can be removed by another. Any admin can then demote or disable
    // the rest.
    top_role: Role.admin.rank(),
  },
}

pub State is saved_state.Stored {
  keeps_members = true
  keeps_jobs = true
  staff_role = Role.admin.rank()  // Only admins can call an export that takes `Staff`.

  // This runs after every change, and if a rule is broken, nothing is saved. `keeps_rule` makes
  // that check, and the `proved require` after it proves that no mutation can fail it. The numbers
  // are those in NOTES.md, and rules.stet has the same sections. state.tests breaks each rule.
  fn rules(before: State, after: State, edit tx: saved_state.Tx) {
    // A new table won't compile until it's listed here. Give it a rule, or write `name: _`.
    State {
      names,
      history,
      corrections,
      published: _,
      drafts: _,
      examples: _,
      last_example_number: _,
      wordings: _,
      has_fixed_incomes: _,
    } = after

    reader = private_rows.read_as(office)

    // ## Rules with no number

    may_set_names = tx.role == Role.admin.rank()
      or names.all_changes(before.names, (member_id, _, _) => member_id == tx.user_id)
    tx.guard_rule("only an admin can set someone else's name", may_set_names)

    numbers_are_new = tx.keeps_rule(
      "an example's number is never used again",
      rules.numbers_are_never_reused(before, after),
    )
    proved require numbers_are_new

    no_income_is_left = tx.keeps_rule(
      "a deleted example leaves no income behind",
      rules.deleted_examples_leave_no_income(before, after, reader),
    )
    proved require no_income_is_left

    no_wording_is_left = tx.keeps_rule(
      "a wording goes with its year or its example",
      rules.wordings_have_a_year_and_an_example(before, after),
    )
    proved require no_wording_is_left

    // ## Rule 4: only technical staff change rates

    may_change_rates = tx.keeps_rule(
      "only technical staff can change rates",
      tx.role == Role.technical.rank() or rules.rates_are_unchanged(before, after, reader),
    )
    proved require may_change_rates

    // ## Rule 5: a draft's figures stay in their year
    // hidden_drafts.stet proves that no query sends them to a visitor.

    drafts_begin_from_published = tx.keeps_rule(
      "a draft begins with what was published",
      rules.drafts_begin_from_published(before, after, reader),
    )
    proved require drafts_begin_from_published

    incomes_are_set_singly = tx.keeps_rule(
      "incomes are set one at a time, and make their point",
      rules.incomes_are_set_singly(before, after, reader),
    )
    proved require incomes_are_set_singly

    years_change_alone = tx.keeps_rule(
      "a change to one year leaves the rest alone",
      rules.years_change_alone(before, after, reader),
    )
    proved require years_change_alone

    // ## Rule 7: what's published is the draft

    published_as_drafted = tx.keeps_rule(
      "a published year has the rates of its draft",
      rules.years_are_published_as_drafted(before, after, reader),
    )
    proved require published_as_drafted

    // ## Rule 8: the history

    history_is_complete = tx.keeps_rule(
      "every change of rates is recorded",
      rules.rate_changes_are_recorded(before, after, reader),
    )
    proved require history_is_complete

    history_is_true = tx.keeps_rule(
      "a history entry says just what happened",
      rules.new_entries_are_true(before, after, reader, tx),
    )
    proved require history_is_true

    history_never_changes =
      tx.keeps_rule("the history never changes", history.all_old_rows(before.history, _ => false))
    proved require history_never_changes

    // ## Rule 9: only writers change examples

    may_change_examples = tx.keeps_rule(
      "only writers can change examples",
      tx.role == Role.writer.rank() or rules.examples_are_unchanged(before, after, reader),
    )
    proved require may_change_examples

    // ## Rule 11: fixed incomes
    // Fixed wording is in the claims of `examples.save` and `wordings.set`.

    publishing_fixes_incomes = tx.keeps_rule(
      "publishing fixes the incomes that go out",
      rules.publishing_fixes_incomes(before, after),
    )
    proved require publishing_fixes_incomes

    fixed_incomes_stay = tx.keeps_rule(
      "a fixed income stays until another is chosen",
      rules.fixed_incomes_stay(before, after, reader),
    )
    proved require fixed_incomes_stay

    // ## Rule 13: corrections

    examples_are_corrected = tx.keeps_rule(
      "a published year only changes with a correction",
      rules.readings_change_with_a_correction(before, after, reader),
    )
    proved require examples_are_corrected

    comparisons_are_corrected = tx.keeps_rule(
      "a comparison only comes or goes with a correction",
      rules.comparisons_change_with_a_correction(before, after),
    )
    proved require comparisons_are_corrected

    // Those two only look at the rows that changed. These say the same of every year and example,
    // and never run. The `if` leaves out a change that skips its proof, as `keeps_rule` does by
    // itself. Only state.tests makes such changes, since it breaks the rules on purpose.
    if not tx.skips_proof {
      proved require facts.nothing_changed_unseen(before, after)
      proved require facts.no_comparison_changed_unseen(before, after)
    }

    reissues_are_corrected = tx.keeps_rule(
      "a year that's published again says so",
      rules.reissues_are_corrections(before, after, reader),
    )
    proved require reissues_are_corrected

    corrections_are_true = tx.keeps_rule(
      "a correction says just what was done",
      rules.new_corrections_are_true(before, after, reader, tx),
    )
    proved require corrections_are_true

    // ## Rule 14: corrections last

    corrections_never_change = tx.keeps_rule(
      "a correction is never altered or removed",
      corrections.all_old_rows(before.corrections, _ => false),
    )
    proved require corrections_never_change
  }

  // These have to be true of all the rows, so a start also tests those that another build saved.
  fn invariants(before: State, after: State, edit checks: saved_state.Checks) {
    years_have_one_status = checks.keeps_rule(
      "no year is both a draft and published",
      rules.years_have_one_status(before, after),
    )
    proved require years_have_one_status

    // Neither the staff nor the rules above could look inside any other draft.
    office_owns_drafts = checks.keeps_rule(
      "the office owns every draft",
      after.drafts.all_new_values(before.drafts, row => row.owner, owner => owner == office),
    )
    proved require office_owns_drafts
  }
}
