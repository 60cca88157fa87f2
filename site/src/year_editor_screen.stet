// Setting an example's wording and income for one year.
import calls { Edit }
import editing { Draft }
import form_state
import router
import ../../share/correction { Effect }
import ../../share/tax_year
import ../../share/wording { Version }
import ../../src/examples { Example }
import ../../src/incomes { Setting }
import ../../src/wordings
import ./correction_question {
  CorrectionDialog, correction_question, on_saving, reading, version_in,
}
import ./editor_screens { WordingFields }
import ./example_preview { InYear, Unfillable, as_typed }
import ./layout { AskBeforeLeaving, Field, Shell, StatusBadge }
import ./year_picker { OutsideSpan }

// The screen that the writer came from, and goes back to.
pub type Origin = example | review

view YearEditorScreen(
  number: Int,
  year: Int,
  from: Origin = :example,
) at "/examples/{number}/years/{year}" in Shell {
  live example = await Server.examples.one(number)
  live settings = await Server.incomes.settings(number)

  fn leave() {
    match from {
      :example => router.push("/examples/{number}?year={year}")
      :review => router.push("/review?year={year}")
    }
  }

  <title>"Edit example {number} for {tax_year.label(year)}"</title>
  <main class="flow">
    if @settings.first_where(it => it.year == year) is some(setting) {
      <hgroup>
        <h1>
          "Edit example {number} for {tax_year.label(year)} "
          <StatusBadge is_draft={setting.is_draft}/>
        </h1>
        <p>"Its usual wording and income stay as they are."</p>
      </hgroup>
      <YearEditor example={@example} setting={setting} settings={@settings} on.done={leave()}/>
    } else {
      <div class="empty">
        <p>"That tax year isn't in the guide."</p>
        <a href="/examples/{number}">"Go to the newest year"</a>
      </div>
    }
  </main>
}

view YearEditor(example: Example, setting: Setting, settings: List<Setting>, on.done) {
  live usual = example.details.wording
  live asking = correction_question()
  var draft = Draft.of(version_in(setting, example.details))

  fn save(change: Edit<Version>) {
    question = on_saving(effects_of(form_state.typed(change), example, setting))
    is_saved = await @asking.ask_then(question, notice => {
      _ = await Server.wordings.set(example.number, setting.year, change, notice)
    })

    if is_saved { await on.done() }
  }

  <div class="editor">
    <AskBeforeLeaving form_id="year-wording"/>
    <form
      id="year-wording"
      data-never-store=""
      edits={edit @draft}
      key={setting.year}
      on.submit={await save(form)}
    >
      <WordingFields wording={edit @draft.wording}>
        <Field label="Income, in dollars" inputmode="numeric" value={edit @draft.income} required/>
      </WordingFields>
      <footer>
        <button class="primary">"Save for {tax_year.label(setting.year)}"</button>
        <button
          type="button"
          on.click={
            form.reset()
            on.done()
          }
        >
          "Cancel"
        </button>
        if @draft.wording.value() != @usual {
          <button type="button" class="link" on.click={@draft.wording.set(@usual)}>
            "Use the usual wording"
          </button>
        }
      </footer>
    </form>
    <div class="stack">
      if not example.details.span.has(setting.year) { <OutsideSpan year={setting.year}/> }
      if as_typed(@draft.wording) is some(wording) {
        <InYear
          setting={setting}
          settings={settings}
          wording={wording}
          income={@draft.income.value()}
        >
          "Preview"
        </InYear>
      } else {
        <Unfillable/>
      }
    </div>
  </div>
  <CorrectionDialog asking={@asking}/>
}

// This is empty too if what's typed misses its point, which the server will refuse.
fn effects_of(typed: Version, saved: Example, setting: Setting) -> Map<Int, Effect> {
  now = reading(
    Setting { ..setting, own_wording: typed.wording, own_income: typed.income },
    saved.details,
  )
  if not saved.is_published or now is none or now == reading(setting, saved.details) {
    return Map()
  }

  Map.of([setting.year], year => (year, Effect.shown(typed.income)))
}
