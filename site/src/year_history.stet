// What has been done to a year, with the newest first.
import widgets/relative_time { RelativeTime }
import ../../share/bands { Rates }
import ../../src/history { Action, StaffEvent }

table wording(action: Action) -> Str {
  :started   => "started the draft"
  :changed   => "changed the draft"
  :published => "published the year"
  :withdrew  => "withdrew the year"
  :deleted   => "deleted the draft"
}

pub view History(entries: List<StaffEvent>) {
  <aside class="history">
    <h2>"History"</h2>
    <ol>
      for at in reverse 0..entries.size {
        entry = entries[at]
        <li>
          <p><strong>{entry.name}</strong> " {wording(entry.action)}"</p>
          <small class="muted"><RelativeTime at={entry.at} is_past={true}/></small>
          if entry.action is :changed and entries.get(at - 1) is some(previous) {
            <Changes before={described(previous.rates)} after={described(entry.rates)}/>
          } else if entry.action is :deleted {
            <Changes before={described(entry.rates)} after={[]}/>
          }
        </li>
      }
    </ol>
  </aside>
}

view Changes(before: List<Text>, after: List<Text>) {
  for line in before if not after.has(line) { <del>{line}</del> }
  for line in after if not before.has(line) { <ins>{line}</ins> }
}

fn described(rates: Rates) -> List<Text> {
  scale = rates.scale
  var lines = List.filled_by(scale.band_count(), band => scale.band_text(band))
  if not rates.source.is_blank() { lines.push("Source: {rates.source}") }
  lines
}
