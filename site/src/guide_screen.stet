// The guide for one year, as visitors read it.
import ../../share/tax_year
import ../../src/guide
import ./layout { Shell }

view GuideScreen() at "/" in Shell {
  live years = await Server.guide.years()

  <main class="flow">
    if @years.is_empty() {
      <div class="empty"><h1>"No tax year has been published yet"</h1></div>
    }
    for year in @years { <p>{tax_year.label(year.year)}</p> }
  </main>
}
