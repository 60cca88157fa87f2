// Choosing the tax year that a screen is about.
import icons { Icon }
import ../../share/tax_year
import ../../src/guide { YearChoice }

pub view YearPicker(years: List<YearChoice>, chosen: Int, on.choose: Int) {
  <label class="year-picker screen-only">
    "Tax year"
    <select value={chosen} on.change={on.choose(value)}>
      for choice in years {
        <option value={choice.year}>
          "{tax_year.label(choice.year)}{if choice.is_draft { " (draft)" } else { "" }}"
        </option>
      }
    </select>
  </label>
}

pub view DraftWarning(year: Int) {
  <p class="alert warning">
    "{tax_year.label(year)} is a draft. Only staff can see these figures."
  </p>
}

pub view OutsideSpan(year: Int) {
  <p class="alert">
    "{tax_year.label(year)} is outside this example's first and last years, so that year's guide leaves it out."
  </p>
}

// Takes the place of a screen that has no year to show.
pub view NoYear(heading: Str, children: view()) {
  <div class="empty">
    <Icon name={icons.book_dashed}/>
    <h1>{heading}</h1>
    children()
  </div>
}
