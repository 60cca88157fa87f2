// An example in one year, and what visitors read of it there. The server sends that as a Placement
// to screens that show it, and as a Setting to those that edit it. Both become a Standing here.
import ../../share/bands { Scale }
import ../../share/comparison { YearBefore }
import ../../share/correction { Effect, effect_of }
import ../../share/figures { Income }
import ../../share/tax_year { Span }
import ../../share/wording { Version, Wording }
import ../../src/example_years { Placement, Setting }
import ../../src/examples { Details, StaffExample }

// `income` is none only in an editor, until one has been typed.
pub data Standing {
  year: Int,
  is_draft: Bool,
  is_in_span: Bool,
  scale: Scale,
  wording: Wording,
  income: Income?,
}

// The year's own wording and income take the place of these usual ones.
pub fn of_setting(setting: Setting, wording: Wording, income: Income?, span: Span) -> Standing {
  Standing {
    year: setting.year,
    is_draft: setting.is_draft,
    is_in_span: span.has(setting.year),
    scale: setting.scale,
    wording: setting.own_wording else wording,
    income: if setting.own_income is none { income } else { setting.own_income },
  }
}

pub fn of_settings(settings: [Setting], usual: Details) -> List<Standing> {
  settings.map(it => of_setting(it, usual.wording, usual.income, usual.span))
}

// `wording` is that year's.
pub fn of_placement(placement: Placement, wording: Wording) -> Standing {
  Placement { year, is_draft, is_in_span, scale, income, .. } = placement
  Standing { year, is_draft, is_in_span, scale, wording, income }
}

pub fn of_placements(placements: [Placement], example: StaffExample) -> List<Standing> {
  placements.map(
    it => of_placement(it, example.special_wordings.get(it.year) else example.details.wording)
  )
}

pub fn Standing.version(self) -> Version? { Version { wording: @wording, income: try @income } }

pub fn Standing.makes_its_point(self) -> Bool {
  @income is some(income) and @wording.purpose.is_met(@scale, income)
}

pub fn year_before(years: [Standing], year: Int) -> YearBefore? {
  earlier = try years.first_where(it => it.year == year - 1)
  YearBefore { scale: earlier.scale, is_draft: earlier.is_draft }
}

// ## What a change would do to the published years
// The question before a correction names these, and the server refuses any other list.

pub fn effects_of_publishing(years: [Standing]) -> Map<Int, Effect> {
  effects_between(Map(), readings(years, true))
}

// That's unpublishing it or deleting it.
pub fn effects_of_removing(years: [Standing], is_published: Bool) -> Map<Int, Effect> {
  effects_between(readings(years, is_published), Map())
}

// `aimed_at` has the years that the writer has chosen or ticked. If the example would miss its
// point in one of those, the server will refuse the change and say why, so it has no effect.
pub fn effects_of_saving(
  was: [Standing],
  now: [Standing],
  is_published: Bool,
  aimed_at: [Int],
) -> Map<Int, Effect> {
  if now.any(it => aimed_at.has(it.year) and not it.makes_its_point()) { return Map() }
  effects_between(readings(was, is_published), readings(now, is_published))
}

// That's saving an income or a wording for just one year.
pub fn effects_of_choosing(was: Standing, now: Standing, is_published: Bool) -> Map<Int, Effect> {
  effects_of_saving([was], [now], is_published, aimed_at: [now.year])
}

// What visitors read of the example, by year.
fn readings(years: [Standing], is_published: Bool) -> Map<Int, Version> {
  var found = Map<Int, Version>()
  for it in years {
    is_shown = is_published and not it.is_draft and it.is_in_span and it.makes_its_point()
    if is_shown and it.version() is some(version) { found[it.year] = version }
  }

  found
}

// The newest year comes first.
fn effects_between(was: Map<Int, Version>, now: Map<Int, Version>) -> Map<Int, Effect> {
  var effects = Map<Int, Effect>()
  for year in (was.keys() + now.keys()).sorted().reversed() {
    if effect_of(was.get(year), now.get(year)) is some(effect) { effects[year] = effect }
  }

  effects
}
