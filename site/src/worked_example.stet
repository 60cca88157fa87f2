// An example as it's printed in the guide, with its arithmetic filled in.
import ../../share/bands { Scale }
import ../../share/comparison { YearBefore }
import ../../share/figures { Income, dollars, money, percent }
import ../../share/tax_year
import ../../share/wording { Wording, fill_in }
import ../../share/working { Working, work_out }
import ./band_views { BandBar, BandNumber }

// `children` goes above the title.
pub view WorkedExample(
  wording: Wording,
  income: Income,
  scale: Scale,
  year: Int,
  is_draft: Bool,
  year_before: YearBefore?,
  children: view(),
  ...article,
) {
  live working = work_out(scale, income)

  <article class="card example" ...>
    <div>
      <div class="row kicker">children()</div>
      <h2>{wording.title}</h2>
      <p class="muted purpose">"Shows an income that {wording.purpose.phrase()}."</p>
    </div>
    if not wording.story.is_blank() {
      <p class="story">{fill_in(wording.story, @working, year)}</p>
    }
    <BandBar scale={scale} income={income} intended={wording.purpose.band_in(scale)}/>
    <Arithmetic working={@working} year={year} is_draft={is_draft} year_before={year_before}/>
    if not wording.lesson.is_blank() {
      <p class="lesson">{fill_in(wording.lesson, @working, year)}</p>
    }
  </article>
}

// A working's bands, its Total and its comparison, which are printed together.
pub view Arithmetic(working: Working, year: Int, is_draft: Bool, year_before: YearBefore?) {
  <div class="arithmetic">
    <WorkingTable working={working}/>
    <Comparison working={working} year={year} is_draft={is_draft} year_before={year_before}/>
  </div>
}

view WorkingTable(working: Working) {
  <div class="working">
    <table aria-label="The tax on {dollars(working.income)}, band by band">
      <thead>
        <tr>
          <th scope="col">"Band"</th>
          <th scope="col" class="number">"Income"</th>
          <th scope="col" class="number">"Rate"</th>
          <th scope="col" class="number">"Tax"</th>
        </tr>
      </thead>
      <tbody>
        for band, line in working.lines key band {
          <tr>
            <th scope="row">
              <BandNumber band={band}/>
              <span class="part">"{dollars(line.first)} to {dollars(line.last)}"</span>
            </th>
            <td class="number dollars">{dollars(line.dollars)}</td>
            <td class="number">"× {percent(line.rate)}"</td>
            <td class="number tax">{money(line.tax)}</td>
          </tr>
        }
      </tbody>
      <tfoot>
        <tr>
          <th scope="row">"Total"</th>
          <td class="number dollars">{dollars(working.income)}</td>
          <td class="number tax" colspan="2">{money(working.tax)}</td>
        </tr>
      </tfoot>
    </table>
  </div>
}

// Only staff get a year before that's a draft, and a published year prints the same for everyone.
view Comparison(working: Working, year: Int, is_draft: Bool, year_before: YearBefore?) {
  earlier = year_before else return

  <div class="comparison" class.screen-only={earlier.is_draft and not is_draft}>
    <p>{comparison.line(working, year, earlier.scale)}</p>
    if earlier.is_draft {
      <small class="muted">
        "{tax_year.label(year - 1)} is a draft, so only staff can see this comparison."
      </small>
    }
  </div>
}
