// A year's corrections, with the newest first.
import locale
import ../../share/correction { Note }
import ../../share/figures { dollars }
import ../../share/tax_year
import ../../share/wording { Version }
import ../../src/corrections { StaffCorrection }

// As they end the guide.
pub view CorrectionNotes(notes: List<Note>, year: Int) {
  if notes.is_empty() { return }
  <section class="corrections">
    <h2>"Corrections"</h2>
    <ol>
      for at, note in notes key at { <li><NoteText note={note} year={year}/></li> }
    </ol>
  </section>
}

// As staff see them.
pub view CorrectionEntries(entries: List<StaffCorrection>, year: Int) {
  if entries.is_empty() { return }
  <section class="corrections">
    <h2>"Corrections"</h2>
    <ol>
      for at, entry in entries key at {
        <li>
          <NoteText note={entry.note} year={year}/>
          <small class="muted maker">"Made by {entry.name}"</small>
          if entry.note.what is :amended(_) {
            <div class="columns">
              <Shown label="Before" version={entry.was}/>
              <Shown label="After" version={entry.now}/>
            </div>
          }
        </li>
      }
    </ol>
  </section>
}

// An example's income and wording, as a writer typed them.
pub view Shown(label: Str, version: Version?) {
  <div class="version">
    <small class="muted">{label}</small>
    if version is some(it) {
      <div><strong>{it.wording.title}</strong></div>
      <div>"{dollars(it.income)}, which {it.wording.purpose.phrase()}"</div>
      for at, prose in [it.wording.story, it.wording.lesson] key at {
        if not prose.is_blank() { <div class="prose">{prose}</div> }
      }
    } else {
      <div>"Not in the guide"</div>
    }
  </div>
}

view NoteText(note: Note, year: Int) {
  year_before = tax_year.label(year - 1)

  <p class="muted date">{locale.date(note.date, :long)}</p>
  match note.what {
    :reissued => <p class="what">"Withdrawn and reissued"</p>
    :amended(it) => {
      <p class="what">"Example {it.number}, “{it.title}”, was {it.change.name}."</p>
      <p class="reason">{it.reason}</p>
    }
    :comparison_added => {
      <p class="what">"The comparison with {year_before} was added."</p>
      <p class="reason">"That year's rates were published."</p>
    }
    :comparison_removed => {
      <p class="what">"The comparison with {year_before} was removed."</p>
      <p class="reason">"That year's rates were withdrawn."</p>
    }
  }
}
