// Setting an example's wording and income for one year.
import calls { Edit }
import editing { Draft }
import form_state
import ../../share/tax_year
import ../../share/wording { Version }
import ../../src/examples { StaffExample }
import ../../src/incomes
import ../../src/wordings
import ./badges { StatusBadge }
import ./correction_question { CorrectionDialog, correction_question, on_saving }
import ./example_preview { InYear, Unfillable, as_typed }
import ./layout { AskBeforeLeaving, Field, Shell }
import ./origin { Origin }
import ./standings { Standing }
import ./wording_fields { WordingFields }
import ./year_picker { OutsideSpan }

view ExampleYearEditorScreen(
  number: Int,
  year: Int,
  from: Origin = :example,
) at "/examples/{number}/years/{year}" in Shell {
  live example = await Server.examples.one(number)
  live settings = await Server.incomes.settings(number)
  live years = standings.of_settings(@settings, @example.details)

  <title>"Edit example {number} for {tax_year.label(year)}"</title>
  <main class="flow">
    if @years.first_where(it => it.year == year) is some(standing) {
      <hgroup>
        <h1>
          "Edit example {number} for {tax_year.label(year)} "
          <StatusBadge is_draft={standing.is_draft}/>
        </h1>
        <p>"Its usual wording and income stay as they are."</p>
      </hgroup>
      <Editor
        example={@example}
        standing={standing}
        years={@years}
        on.done={origin.go_back(from, number, year)}
      />
    } else {
      <div class="empty">
        <p>"That tax year isn't in the guide."</p>
        <a href="/examples/{number}">"Go to the newest year"</a>
      </div>
    }
  </main>
}

view Editor(example: StaffExample, standing: Standing, years: List<Standing>, on.done) {
  live usual = example.details.wording
  live asking = correction_question()
  var draft = Draft.of(standing.version() else panic("a saved example has an income"))

  fn save(change: Edit<Version>) {
    Version { wording, income } = form_state.typed(change)
    now = Standing { ..standing, wording, income }
    told = standings.effects_of_choosing(standing, now, example.is_published)
    is_saved = await @asking.ask_then(on_saving(told), notice => {
      _ = await Server.wordings.set(example.number, standing.year, change, notice)
    })

    if is_saved { await on.done() }
  }

  <div class="editor">
    <AskBeforeLeaving form_id="year-wording"/>
    <form
      id="year-wording"
      data-never-store=""
      edits={edit @draft}
      key={standing.year}
      on.submit={await save(form)}
    >
      <WordingFields wording={edit @draft.wording}>
        <Field label="Income, in dollars" inputmode="numeric" value={edit @draft.income} required/>
      </WordingFields>
      <footer>
        <button class="primary">"Save for {tax_year.label(standing.year)}"</button>
        <button
          type="button"
          on.click={
            form.reset()
            on.done()
          }
        >
          "Cancel"
        </button>
        if @draft.wording.value() != @usual {
          <button type="button" class="link" on.click={@draft.wording.set(@usual)}>
            "Use the usual wording"
          </button>
        }
      </footer>
    </form>
    <div class="stack">
      if not standing.is_in_span { <OutsideSpan year={standing.year}/> }
      if as_typed(@draft.wording) is some(wording) {
        typed = Standing { ..standing, wording, income: @draft.income.value() }
        <InYear standing={typed} years={years}>"Preview"</InYear>
      } else {
        <Unfillable/>
      }
    </div>
  </div>
  <CorrectionDialog asking={@asking}/>
}
