// The same arithmetic for an income of the reader's own, which never leaves their device.
import router
import ../../share/figures { Income, money, percent }
import ../../share/tax_year
import ../../share/working { work_out }
import ../../src/guide { Guide }
import ./band_views { BandBar }
import ./layout { Shell }
import ./worked_example { Arithmetic }
import ./year_picker { DraftWarning, NoYear, YearPicker }

view CalculatorScreen(year: Int? = none) at "/calculator" in Shell {
  live years = await Server.guide.years()
  live found = await Server.guide.for_year(year)
  var income: Income? = 65_000

  <title>"Try an income"</title>
  <main class="flow narrow">
    if @found is some(book) {
      <header>
        <hgroup>
          <h1>"Try an income"</h1>
          <p>"Income tax for {tax_year.label(book.year)}, before levies and tax credits"</p>
        </hgroup>
        <YearPicker
          years={@years}
          chosen={book.year}
          on.choose={router.push("/calculator?year={value}")}
        />
      </header>
      if book.is_draft { <DraftWarning year={book.year}/> }
      <label>
        "Taxable income for the year"
        <span class="input">
          <span>"$"</span>
          <input
            aria-label="Taxable income for the year"
            inputmode="numeric"
            data-never-store=""
            value={edit @income}
          />
        </span>
      </label>
      if @income is some(income) {
        <Answer book={book} income={income}/>
      } else {
        <p class="empty">"Enter whole dollars, from $1 to $1,000,000,000."</p>
      }
    } else {
      <NoYear heading="No tax year has been published yet"/>
    }
  </main>
}

view Answer(book: Guide, income: Income) {
  live scale = book.rates.scale
  live working = work_out(@scale, income)

  <dl class="stats">
    <div><dt>"Income tax"</dt><dd>{money(@working.tax)}</dd></div>
    <div><dt>"After tax"</dt><dd>{money(@working.after_tax())}</dd></div>
    <div><dt>"Average rate"</dt><dd>{percent(@working.average_rate())}</dd></div>
  </dl>
  <div class="card stack">
    <BandBar scale={@scale} income={income} intended={@scale.band_of(income)}/>
    <Arithmetic
      working={@working}
      year={book.year}
      is_draft={book.is_draft}
      year_before={book.year_before}
    />
  </div>
}
