// The incomes that would make an example's point in one year, and the ways to mend it there.
import calls
import widgets/toasts
import ../../share/figures { Income, dollars }
import ../../share/purpose { Incomes }
import ../../share/tax_year
import ../../share/wording { Wording }
import ../../src/example_years { Placement }
import ../../src/incomes
import ./correction_question { CorrectionDialog, correction_question, on_saving }
import ./layout { AskBeforeLeaving }
import ./origin { Origin }
import ./standings { Standing }

// `wording` is that year's.
pub view Remedy(
  placement: Placement,
  wording: Wording,
  is_published: Bool,
  may_mend: Bool,
  from: Origin,
) {
  live found = placement.purpose.incomes(placement.scale)

  <div class="stack">
    <div>
      <small class="muted">"Incomes that work in {tax_year.label(placement.year)}"</small>
      <p class="incomes">{@found?.phrase() else "None"}</p>
    </div>
    if @found is some(range) {
      if may_mend {
        <IncomeForm
          key={placement.year}
          placement={placement}
          wording={wording}
          is_published={is_published}
          range={range}
        />
      }
    } else {
      <p>"It needs another purpose, or it can stay out of this year."</p>
    }
    if may_mend {
      <a href="/examples/{placement.number}/years/{placement.year}?from={from.name}">
        "Change its wording for {tax_year.label(placement.year)}"
      </a>
    }
  </div>
}

view IncomeForm(placement: Placement, wording: Wording, is_published: Bool, range: Incomes) {
  live decision = calls.deciding_on(placement)
  live label = tax_year.label(placement.year)
  live offered = if range.has(placement.income) {
    placement.income
  } else {
    range.suggest(placement.income)
  }

  live asking = correction_question()

  // Returns false if the writer cancels.
  fn choose(income: Income) -> Bool {
    was = standings.of_placement(placement, wording)
    told = standings.effects_of_choosing(was, Standing { ..was, income }, is_published)
    is_saved = await @asking.ask_then(
      on_saving(told),
      notice => await Server.incomes.set(@decision.seen, income, notice),
    )
    if is_saved {
      toasts.show("Example {placement.number} makes its point in {@label}.", kind: :success)
    }

    is_saved
  }

  <AskBeforeLeaving form_id="income-{placement.number}"/>

  // allow(unchecked-edit): `choose` sends the placement that was seen.
  <form
    id="income-{placement.number}"
    class="row"
    data-never-store=""
    on.submit={if await choose(form) { form.reset() }}
  >
    <fieldset name="income">
      <span class="input">
        <span>"$"</span>
        <input
          name="income"
          aria-label="Income for example {placement.number}"
          inputmode="numeric"
          value="{@offered}"
        />
      </span>
      <button
        class.primary={not range.has(placement.income)}
        aria-label="Use in {@label} for example {placement.number}"
      >
        "Use in {@label}"
      </button>
      if placement.income != placement.usual_income and range.has(placement.usual_income) {
        <button
          type="button"
          class="link"
          on.click={if await choose(placement.usual_income) { form.reset() }}
        >
          "Use the usual {dollars(placement.usual_income)}"
        </button>
      }
    </fieldset>
  </form>
  <CorrectionDialog asking={@asking}/>
}
