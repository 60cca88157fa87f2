// A field for an example's words, which offers the placeholders when "[" is typed.
import editing { Draft }
import widgets/combobox
import ../../share/wording { Placeholder, Prose, typed_figures, unknown_tags }

table meaning(placeholder: Placeholder) -> Str {
  :income         => "The taxable income"
  :year           => "The tax year"
  :tax            => "The total tax"
  :after_tax      => "The income less the tax"
  :average_rate   => "The tax as a share of the income"
  :band           => "The band that it lands in, such as third"
  :band_rate      => "That band's rate"
  :threshold      => "The limit below that band"
  :income_in_band => "The part that's over that limit"
}

// A whole placeholder has none, so that Enter is left to begin a new line.
fn completions(typed: Str) -> List<Placeholder> {
  Placeholder.all.filter(it => it.tag.starts_with(typed) and it.tag != typed)
}

pub view ProseField(id: HtmlName, label: Str, sample: Str, edit prose: Draft<Prose>) {
  var caret = 0
  live begun = combobox.word_at(@prose.text(), @caret, "[")
  live offered = if @begun is some(typed) { completions("[{typed.word}") } else { [] }
  live list = combobox.choices(@offered, mode: :in_text, on.pick: insert(value))

  fn insert(placeholder: Placeholder) {
    typed = copy (@begun else return)
    start = "{typed.before}{placeholder.tag}"
    editing.enter(edit @prose, "{start}{typed.after}")
    Window.place_caret(id, start)
  }

  <div>
    <label>
      {label}
      <textarea
        id={id}
        placeholder={sample}
        value={edit @prose}
        aria-autocomplete="list"
        aria-controls={@list.id}
        aria-activedescendant={@list.active_id}
        on.input={
          @caret = event.selection?.1 else 0
          @list.start_over()
        }
        on.keydown={_ = @list.press(event)}
        on.blur={@list.close()}
      ></textarea>
    </label>
    <combobox.Listbox list={@list} popup_label="Figures">
      view row(placeholder) {
        <strong>{placeholder.tag}</strong> <small class="muted">" {meaning(placeholder)}"</small>
      }
    </combobox.Listbox>
    <small>
      <Warnings text={@prose.text()} unfilled={unknown_tags(@prose.text())}/>
      <span class="muted">"Type [ for a figure that's filled in each year."</span>
    </small>
  </div>
}

// Points out what will be printed just as it's typed, whatever the year.
pub view Warnings(text: Str, unfilled: List<Text>) {
  typed = typed_figures(text)

  if not typed.is_empty() {
    <span class="warning">"{typed.join(" and ")} won't change with the rates. "</span>
  }
  if not unfilled.is_empty() {
    <span class="warning">"{unfilled.join(" and ")} won't be filled in. "</span>
  }
}
