// The examples that no longer make their point in a year, and what would mend them.
import fields
import router
import extra/data_table
import ../../share/figures { Money, dollars, money }
import ../../share/tax_year
import ../../share/wording { typed_figures }
import ../../share/working { work_out }
import ../../src/account
import ../../src/example_years { Placement }
import ../../src/guide
import ../../src/review { Item, MissCount, Report }
import ./band_views { BandBar }
import ./layout { Shell, may }
import ./remedy { Remedy }
import ./year_picker { DraftWarning, NoYear, YearPicker }

view ReviewScreen(year: Int? = none) at "/review" in Shell {
  live me = await Server.account.me()
  live years = await Server.guide.years()
  live found = await Server.review.for_year(year)
  live counts = await Server.review.miss_counts()

  // Another year may become the newest while a writer is mending this one.
  task stay_with_year {
    run while year is none and @found is not none

    if @found is some(report) { router.replace("/review?year={report.year}") }
  }

  <title>"Review"</title>
  <main class="flow">
    if @found is some(report) {
      <header>
        <hgroup>
          <h1>{headline(report)}</h1>
          <p>"Visitors don't see an example in a year where it misses its point."</p>
        </hgroup>
        <YearPicker
          years={@years}
          chosen={report.year}
          on.choose={router.push("/review?year={value}")}
        />
      </header>
      if report.is_draft { <DraftWarning year={report.year}/> }
      <OtherYears counts={@counts.filter(it => it.year != report.year)}/>
      for item in report.misses key "{report.year}/{item.number}" {
        <Miss item={item} may_mend={may(@me, :write_examples)}/>
      }
      if not report.fits.is_empty() { <Fits items={report.fits} year={report.year}/> }
    } else {
      <NoYear heading="There are no rates to check the examples against yet"/>
    }
  </main>
}

fn headline(report: Report) -> Text {
  label = tax_year.label(report.year)
  match report.misses.size {
    0 if report.fits.is_empty() and report.absent.is_empty() => "There are no examples to check yet"
    0 if report.fits.is_empty() => "There are no examples to check in {label}"
    0 => "Every example makes its point in {label}"
    1 => "1 example misses its point in {label}"
    else => "{report.misses.size} examples miss their point in {label}"
  }
}

view OtherYears(counts: List<MissCount>) {
  if counts.is_empty() { return }
  <p class="row other-years">
    <span class="muted">"To mend in other years:"</span>
    for it in counts {
      <a href="/review?year={it.year}">"{it.count} in {tax_year.label(it.year)}"</a>
    }
  </p>
}

view Miss(item: Item, may_mend: Bool) {
  Placement { purpose, scale, income, year, .. } = item.placement

  <article class="card with-aside miss">
    <div class="stack">
      <div>
        <h2>
          <a href="/examples/{item.number}?year={year}">{item.wording.title}</a>
        </h2>
        <p class="muted">
          "Example {item.number} should show an income that {purpose.phrase()}. "
          if not item.is_published { <span class="badge">"Unpublished"</span> }
        </p>
      </div>
      <p class="reason">{purpose.why_missed(scale, income)}</p>
      <BandBar scale={scale} income={income} intended={purpose.band_in(scale)}/>
    </div>
    <div class="remedy">
      <Remedy
        placement={item.placement}
        wording={item.wording}
        is_published={item.is_published}
        may_mend={may_mend}
        from={:review}
      />
    </div>
  </article>
}

data Fit { number: Int, title: Text, income: Int, range: Text, tax: Money, has_typed_figures: Bool }

Fit is fields.Fields

fn Fit.new(item: Item) -> Fit {
  Placement { purpose, scale, income, .. } = item.placement
  Fit {
    number: item.number,
    title: item.wording.title,
    income,
    range: purpose.incomes(scale)?.phrase() else panic("its own income works"),
    tax: work_out(scale, income).tax,
    has_typed_figures: not typed_figures(item.wording.all_text()).is_empty(),
  }
}

view Fits(items: List<Item>, year: Int) {
  live rows = items.map(item => Fit(item))
  live columns = [
    data_table.column("title", "Example", cell_class: "wrap"),
    data_table.column("number", "No."),
    data_table.column("range", "Incomes that work", sortable: false),
    data_table.column("income", "Income"),
    data_table.column("tax", "Tax"),
  ]
  live table = data_table.table(@rows, row => "{row.number}", @columns, default_sort: "number")

  <section>
    <h2>"Still making their point"</h2>
    <data_table.Table table={@table} label="Examples that make their point">
      view cell(row, field) {
        match field {
          "title" => {
            <a class="row-link" href="/examples/{row.number}?year={year}">{row.title}</a>
            if row.has_typed_figures {
              " " <span class="badge warning">"Has figures typed by hand"</span>
            }
          }
          "income" => "{dollars(row.income)}"
          "tax" => "{money(row.tax)}"
          else => "{@table.cell_text(row, field)}"
        }
      }
    </data_table.Table>
    if @table.page_count > 1 { <data_table.Footer table={@table}/> }
  </section>
}
