// What a year's bands do to the examples, which technical staff see while they're still typing.
import ../../share/bands { Scale }
import ../../src/review { Item, Report }

// The examples that would miss their point if the report's year had this scale.
pub fn misses_under(scale: Scale, found: Report?) -> List<Item> {
  report = found else return []
  (report.misses + report.fits)
    .filter(item => not item.placement.purpose.is_met(scale, item.placement.income))
    .sorted_by(item => item.number)
}

pub view Impact(scale: Scale, report: Report?, year: Int) {
  live misses = misses_under(scale, report)

  <div class="impact">
    if @misses.is_empty() {
      <p class="alert success">"No example misses its point with these bands."</p>
    } else {
      <h2>
        "With these bands, {@misses.size.with_noun("example needs", "examples need")} mending"
      </h2>
      <ul class="list">
        for item in @misses {
          purpose = item.placement.purpose
          <li>
            <div>
              <a href="/examples/{item.number}?year={year}">{item.wording.title}</a>
              <small>
                "Meant for an income that {purpose.phrase()}. {purpose.why_missed(scale, item.placement.income)}"
              </small>
            </div>
          </li>
        }
      </ul>
    }
  </div>
}
