// The fields for an example's wording, which its editor and a single year's share.
import editing { Draft }
import ../../share/purpose { Aim, Target }
import ../../share/wording { Wording, tags }
import ./layout { Field }
import ./prose_field { ProseField, Warnings }

// `children` is the field for the income, which goes below the purpose.
pub view WordingFields(edit wording: Draft<Wording>, children: view()) {
  live title = @wording.title.text()

  <div>
    <Field label="Title" value={edit @wording.title} required/>
    // A title is also listed where there's no year, so none of its tags is filled in.
    <small><Warnings text={@title} unfilled={tags(@title)}/></small>
  </div>
  <div class="pair">
    <label>
      "It shows an income that"
      <select value={edit @wording.purpose.aim}>
        for aim in Aim.all { <option value={aim.name}>{aim.verb}</option> }
      </select>
    </label>
    <label>
      "Band"
      <select value={edit @wording.purpose.target}>
        for target in Target.all {
          <option value={target.name}>"the {target.name} band"</option>
        }
      </select>
    </label>
  </div>
  children()
  <ProseField
    id="story"
    label="The situation"
    sample="Aroha is a nurse who earns [income] in [year]."
    prose={edit @wording.story}
  />
  <ProseField
    id="lesson"
    label="What to notice"
    sample="Only [income in band] of it is taxed at [band rate]."
    prose={edit @wording.lesson}
  />
}
