// Every example, for staff to search and open.
import icons { Icon }
import extra/data_table
import ../../share/figures { dollars }
import ../../share/tax_year
import ../../src/account
import ../../src/examples { Summary }
import ./badges { PublishedBadge }
import ./layout { Shell, may }

view ExamplesScreen() at "/examples" in Shell {
  live me = await Server.account.me()
  live summaries = await Server.examples.list()
  live columns = [
    data_table.column("title", "Example", cell_class: "wrap"),
    data_table.column("number", "No."),
    data_table.column("purpose", "Shows an income that"),
    data_table.column("usual_income", "Usual income"),
    data_table.column("is_published", "Status", cell_class: "wrap"),
  ]
  live table = data_table.table(@summaries, it => "{it.number}", @columns, default_sort: "number")

  <title>"Examples"</title>
  <main class="flow">
    <header>
      <hgroup>
        <h1>"Examples"</h1>
        <p>"Each is written once, and worked out afresh for every tax year."</p>
      </hgroup>
      if may(@me, :write_examples) {
        <a class="button primary" href="/examples/new">
          <Icon name={icons.plus}/>"Write an example"
        </a>
      }
    </header>
    <data_table.DataTable
      table={@table}
      label="All examples"
      empty="No example has been written yet."
    >
      view cell(summary, field) {
        match field {
          "title" => <a class="row-link" href="/examples/{summary.number}">{summary.title}</a>
          "usual_income" => "{dollars(summary.usual_income)}"
          "is_published" => <Status summary={summary}/>
          else => "{@table.cell_text(summary, field)}"
        }
      }
    </data_table.DataTable>
  </main>
}

view Status(summary: Summary) {
  <PublishedBadge is_published={summary.is_published}/>
  " "
  match summary.missed_years[..] {
    [] => {}
    [year] => <span class="badge danger">"Misses its point in {tax_year.label(year)}"</span>
    else => <span class="badge danger">
      "Misses its point in {summary.missed_years.size} years"
    </span>
  }
}
