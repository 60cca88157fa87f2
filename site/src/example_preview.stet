// An example as it's being written, checked against every year.
import editing { Draft }
import ../../share/figures { Income }
import ../../share/purpose { Purpose }
import ../../share/tax_year { Span }
import ../../share/wording { Wording }
import ../../src/examples { Details }
import ../../src/guide { YearChoice }
import ../../src/incomes { Setting }
import ./worked_example { WorkedExample }
import ./year_picker { OutsideSpan, YearPicker }

pub view Preview(details: Draft<Details>, settings: List<Setting>) {
  var year: Int? = none
  live span = details.span.value() else Span {}
  live its_years = settings.filter(it => @span.has(it.year))

  // A published year comes first, so that a draft's limits don't find their way into a new
  // example's income, which visitors will see.
  live chosen = settings.first_where(it => it.year == @year)
    else @its_years.first_where(it => not it.is_draft)
    else @its_years.first()
    else settings.first()

  <div class="stack">
    if @chosen is some(setting) {
      choices = settings.map(it => YearChoice { year: it.year, is_draft: it.is_draft })
      <YearPicker years={choices} chosen={setting.year} on.choose={@year = value}/>
      if details.wording.purpose.value() is some(purpose) {
        if details.income.value() is some(income) and not @its_years.is_empty() {
          <MissedYears purpose={purpose} usual_income={income} settings={@its_years}/>
        }
        if not @span.has(setting.year) { <OutsideSpan year={setting.year}/> }
        <InYear details={details} purpose={purpose} setting={setting}/>
      } else {
        <p class="empty">"The top band has no limit, so no income fills it."</p>
      }
    } else {
      <p class="empty">"There will be a preview here once a year's rates have been entered."</p>
    }
  </div>
}

view InYear(details: Draft<Details>, purpose: Purpose, setting: Setting) {
  <p class="working-range">
    "Incomes that work in {tax_year.label(setting.year)}: "
    <strong>{purpose.incomes(setting.scale)?.phrase() else "none"}</strong>
  </p>
  if (setting.own_income else details.income.value()) is some(income) {
    wording = Wording {
      title: details.wording.title.value() else "Untitled",
      purpose,
      story: details.wording.story.value() else "",
      lesson: details.wording.lesson.value() else "",
    }
    <WorkedExample wording={wording} income={income} scale={setting.scale} year={setting.year}>
      if setting.own_income is none { "Preview" } else { "Preview, with this year's own income" }
      if setting.is_draft { <span class="badge warning">"Draft rates"</span> }
    </WorkedExample>
  } else {
    <p class="empty">"Enter an income to see it worked out."</p>
  }
}

view MissedYears(purpose: Purpose, usual_income: Income, settings: List<Setting>) {
  missed = settings.filter(it => not purpose.is_met(it.scale, it.own_income else usual_income))

  if missed.is_empty() {
    <p class="alert success">"It makes its point in every year."</p>
  } else {
    <p class="alert warning">
      "It misses its point in {missed.map(it => tax_year.label(it.year)).join(", ")}."
    </p>
  }
}
