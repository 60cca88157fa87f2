// The list of tax years, and the form that starts one.
import editing { Draft }
import icons { Icon }
import router
import extra/data_table
import ../../share/bands { Rates }
import ../../share/figures { dollars, percent }
import ../../share/tax_year
import ../../src/years { Year }
import ./badges { StatusBadge }
import ./layout { AskBeforeLeaving, Shell, may }
import ./rates_fields { RatesFields }
import ../../src/account
import ../../src/history

view YearsScreen() at "/years" in Shell {
  live me = await Server.account.me()
  live all_years = await Server.years.list()
  live deleted = await Server.history.deleted_years()
  live columns = [
    data_table.column("year", "Tax year"),
    data_table.column("is_draft", "Status"),
    data_table.column("limits", "Bands end at", cell_class: "wrap", has_data: false),
    data_table.column("percents", "Rates", cell_class: "wrap", has_data: false),
    data_table.column("rates.source", "Source", sortable: false, cell_class: "wrap"),
  ]
  live table = data_table.table(@all_years, it => "{it.year}", @columns, default_sort: "-year")

  <title>"Rates"</title>
  <main class="flow">
    <header>
      <hgroup>
        <h1>"Rates"</h1>
        <p>"Technical staff enter each year's bands. Visitors see a year once it's published."</p>
      </hgroup>
      if may(@me, :change_rates) {
        <a class="button primary" href="/years/new"><Icon name={icons.plus}/>"Start a year"</a>
      }
    </header>
    <data_table.Table table={@table} label="Tax years" empty="No year has been started yet.">
      view cell(year, field) { <YearCell year={year} field={field}/> }
    </data_table.Table>
    if @table.page_count > 1 { <data_table.Footer table={@table}/> }
    if not @deleted.is_empty() {
      <p class="row">
        <span class="muted">"Deleted years:"</span>
        for year in @deleted { <a href="/years/{year}/history">{tax_year.label(year)}</a> }
      </p>
    }
  </main>
}

view YearCell(year: Year, field: Str) {
  scale = year.rates.scale
  rates = List.filled_by(scale.band_count(), band => percent(scale.rate(band)))

  match field {
    "year" => <a class="row-link" href="/years/{year.year}">{tax_year.label(year.year)}</a>
    "is_draft" => <StatusBadge is_draft={year.is_draft}/>
    "limits" => "{scale.lower.map(band => dollars(band.up_to)).join(" · ")}"
    "percents" => "{rates.join(" · ")}"
    else => "{year.rates.source}"
  }
}

view NewYearScreen() at "/years/new" in Shell {
  live proposed = await Server.years.propose()

  // The form keeps the year that it began with, even if a colleague starts that one meanwhile.
  var proposal = @proposed
  var draft = Draft<Rates>.blank().preset((edit new) => {
    if @proposal.latest is some(latest) { new.scale.set(latest.rates.scale) }
  })

  var typed_year: Text? = none
  live year = if @typed_year is some(typed) { typed.to_int() else 0 } else { @proposal.year }

  <title>"Start a year"</title>
  <main class="flow narrow">
    <hgroup>
      <h1>"Start a year"</h1>
      <p>
        if @proposal.latest is some(latest) {
          "These bands are copied from {tax_year.label(latest.year)}. "
        }
        "The year stays a draft until you publish it."
      </p>
    </hgroup>
    <AskBeforeLeaving form_id="new-year"/>
    <form
      id="new-year"
      class="card"
      style.max-width="none"
      data-never-store=""
      edits={edit @draft}
      key={1}
      on.submit={
        started = await Server.years.start(form)
        router.replace("/years/{started}")
      }
    >
      <div>
        <label>
          "Year ending 31 March"
          <input
            name="year"
            inputmode="numeric"
            value="{@proposal.year}"
            on.input={@typed_year = value}
          />
        </label>
        if tax_year.TaxYear.of(@year) is some(valid) {
          <small class="muted">
            "That's {tax_year.label(valid)}, from {tax_year.dates(valid)}."
          </small>
        }
      </div>
      <RatesFields rates={edit @draft}/>
      <footer>
        <button class="primary">"Save as a draft"</button>
        <button type="button" on.click={router.push("/years")}>"Cancel"</button>
      </footer>
    </form>
  </main>
}
