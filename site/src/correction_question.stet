// Asking a writer for their reason before a correction.
import widgets/dialog
import ../../share/correction { Effect, Notice, Reason }
import ../../share/figures { dollars }
import ../../share/tax_year

// `told` has what the change would do to each published year that it alters.
pub data Question {
  title: Text,
  accept: Text,
  told: Map<Int, Effect>,
  detail: Text = "",
  is_destructive: Bool = false,
}

// The question before saving a form or an income.
pub fn on_saving(told: Map<Int, Effect>) -> Question {
  Question { title: "Correct the published guide?", accept: "Save correction", told }
}

pub helper correction_question() {
  pub var open: Question? = none

  // This outlasts a refusal, so that it needn't be typed again.
  pub var reason: Reason? = none

  // Runs `save`, unless the writer cancels, and returns whether it did. They're only asked if a
  // published year would change.
  pub fn ask_then<E>(question: Question, save: fn(Notice?) fails E) -> Bool {
    var notice: Notice? = none
    if not question.told.is_empty() {
      @open = question
      await until @open is none
      notice = Notice { told: question.told, reason: @reason else return false }
    }

    await save(notice)
    @reason = none
    true
  }

  pub fn close(reason: Reason?) {
    @reason = reason
    @open = none
  }
}

pub view CorrectionDialog(asking: correction_question) {
  fn accept(reason: Reason) { asking.close(reason) }

  question = asking.open else return

  <dialog.AlertDialog aria-label={question.title} on.close={asking.close(none)}>
    <form data-never-store="" on.submit={accept(form)}>
      <h2>{question.title}</h2>
      if question.detail != "" { <p>{question.detail}</p> }
      for sentence in spelled_out(question.told) { <p>{sentence}</p> }
      <label>
        "Reason"
        <textarea name="reason" value={asking.reason else ""} autofocus></textarea>
      </label>
      <small class="muted">"Visitors will read this in the list of corrections."</small>
      <footer>
        <button type="button" on.click={asking.close(none)}>"Cancel"</button>
        <button class={if question.is_destructive { "danger" } else { "primary" }}>
          {question.accept}
        </button>
      </footer>
    </form>
  </dialog.AlertDialog>
}

fn spelled_out(told: Map<Int, Effect>) -> List<Text> {
  var shown = List<Text>(), removed = List<Int>(), sentences = List<Text>()
  for year, effect in told {
    match effect {
      :shown(income) => shown.push("{dollars(income)} in {tax_year.label(year)}")
      :removed => removed.push(year)
    }
  }

  if not shown.is_empty() {
    sentences.push("Visitors will see it straight away, with an income of {shown.join(", ")}.")
  }

  if not removed.is_empty() {
    sentences.push("It will be removed from {tax_year.labels(removed)} straight away.")
  }

  sentences
}
