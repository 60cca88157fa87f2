// The incomes that would make an example's point in one year, and the ways to mend it there.
import calls
import widgets/toasts
import ../../share/figures { dollars }
import ../../share/purpose { Incomes }
import ../../share/tax_year
import ../../src/incomes { Placement }
import ./layout { AskBeforeLeaving }
import ./year_editor_screen { Origin }

pub view Remedy(placement: Placement, may_mend: Bool, from: Origin) {
  live found = placement.purpose.incomes(placement.scale)

  <div class="stack">
    <div>
      <small class="muted">"Incomes that work in {tax_year.label(placement.year)}"</small>
      <p class="incomes">{@found?.phrase() else "None"}</p>
    </div>
    if @found is some(range) {
      if may_mend {
        <IncomeForm key={placement.year} placement={placement} range={range}/>
      }
    } else {
      <p>"It needs another purpose, or it can stay out of this year."</p>
    }
    if may_mend {
      <a href="/examples/{placement.number}/years/{placement.year}?from={from.name}">
        "Change its wording for {tax_year.label(placement.year)}"
      </a>
    }
  </div>
}

view IncomeForm(placement: Placement, range: Incomes) {
  live decision = calls.deciding_on(placement)
  live label = tax_year.label(placement.year)
  live offered = if range.has(placement.income) {
    placement.income
  } else {
    range.suggest(placement.income)
  }

  fn announce() {
    toasts.show("Example {placement.number} makes its point in {@label}.", kind: :success)
  }

  <AskBeforeLeaving form_id="income-{placement.number}"/>
  <form
    id="income-{placement.number}"
    class="row"
    data-never-store=""
    on.submit={
      await Server.incomes.set(@decision.seen, form)
      form.reset()
      announce()
    }
  >
    <fieldset name="income">
      <span class="input">
        <span>"$"</span>
        <input
          name="income"
          aria-label="Income for example {placement.number}"
          inputmode="numeric"
          value="{@offered}"
        />
      </span>
      <button
        class.primary={not range.has(placement.income)}
        aria-label="Use in {@label} for example {placement.number}"
      >
        "Use in {@label}"
      </button>
      if placement.income != placement.usual_income and range.has(placement.usual_income) {
        <button
          type="button"
          class="link"
          on.click={
            await Server.incomes.set(@decision.seen, placement.usual_income)
            form.reset()
            announce()
          }
        >
          "Use the usual {dollars(placement.usual_income)}"
        </button>
      }
    </fieldset>
  </form>
}
