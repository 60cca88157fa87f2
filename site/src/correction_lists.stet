// A year's corrections, with the newest first.
import locale
import ../../share/correction { Note }
import ../../src/corrections { Entry }

// As they end the guide.
pub view CorrectionNotes(notes: List<Note>) {
  if notes.is_empty() { return }
  <section class="corrections">
    <h2>"Corrections"</h2>
    <ol>
      for at, note in notes key at { <li><NoteText note={note}/></li> }
    </ol>
  </section>
}

// As staff see them.
pub view CorrectionEntries(entries: List<Entry>) {
  if entries.is_empty() { return }
  <section class="corrections">
    <h2>"Corrections"</h2>
    <ol>
      for at, entry in entries key at {
        <li>
          <NoteText note={entry.note}/>
          <small class="muted maker">"Made by {entry.name}"</small>
        </li>
      }
    </ol>
  </section>
}

view NoteText(note: Note) {
  <p class="muted date">{locale.date(note.date, :long)}</p>
  match note.what {
    :reissued => <p class="what">"Withdrawn and reissued"</p>
  }
}
