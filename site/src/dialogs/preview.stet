// The warnings that a change would add or clear, and the exceptions that it would lapse or revive.
import icons { Icon }
import ../parts/kinds { KindBadge }
import ../rules/catalog { Catalog }
import ../rules/explain
import ../rules/impact { Impact }
import ../rules/lapse { Lapsed }
import ../rules/summary { Group }
import ../rules/words
import ../store

// A longer list starts out folded.
const most_unfolded = 4

fn verdict(effect: Impact) -> Text {
  if effect.introduced.is_empty() { return "No new problems" }
  effect.introduced.size.with_noun("new problem", "new problems")
}

fn lapse_heading(count: Int) -> Text { count.with_noun("exception lapses", "exceptions lapse") }

fn revival_heading(count: Int) -> Text {
  "{count.with_noun("exception takes", "exceptions take")} effect again"
}

pub fn gist(effect: Impact) -> Text {
  var parts: List<Text> = [verdict(effect)]
  if not effect.lapsed.is_empty() { parts.push(lapse_heading(effect.lapsed.size)) }
  if not effect.revived.is_empty() { parts.push(revival_heading(effect.revived.size)) }
  parts.join(" · ")
}

pub view Preview(effect: Impact) {
  (added, cleared) = (effect.introduced.size, effect.resolved.size)

  <div class="verdict" class.harmful={added > 0} role="status">
    <Icon name={if added > 0 { icons.triangle_alert } else { icons.circle_check }}/>
    <b>{verdict(effect)}</b>
    <small>"Checked {words.list(effect.checked.map(words.span))}"</small>
  </div>
  <ExceptionList named={effect.lapsed} is_lapsing={true}/>
  <ExceptionList named={effect.revived} is_lapsing={false}/>
  <div class="groups introduced">
    for group in summary.grouped(effect.introduced) {
      <WarningGroup group={group} source={effect.after} starts_open={added <= most_unfolded}/>
    }
  </div>
  if cleared > 0 {
    <h4>"It clears {cleared.with_noun("problem", "problems")}"</h4>
    <div class="groups resolved">
      for group in summary.grouped(effect.resolved) {
        <WarningGroup group={group} source={store.catalog} starts_open={false}/>
      }
    </div>
  }
}

view ExceptionList(named: List<Lapsed>, is_lapsing: Bool) {
  if named.is_empty() { return }

  <div class="exceptions" class.lapsing={is_lapsing}>
    <h4>
      {if is_lapsing { lapse_heading(named.size) } else { revival_heading(named.size) }}
    </h4>
    for it in named.sorted_by(one => one.exception.slot().date) key (it.job, it.exception.slot()) {
      entry = store.catalog.jobs.get(it.job) else continue
      <p>
        <b>{entry.name}</b> ": {explain.exception(it.exception)} (“{it.exception.reason()}”)"
        if is_lapsing { <small>{explain.lapse(it.cause)}</small> }
      </p>
    }
  </div>
}

view WarningGroup(group: Group, source: Catalog, starts_open: Bool) {
  (id, file, kind) = group.subject
  count = group.warnings.size
  first = words.day_and_year(group.warnings[0].night)

  <details open={starts_open}>
    <summary>
      <span>
        <KindBadge kind={kind}/> " " <span class="file-name">{source.file(file).name}</span>
        <small>
          "{source.job(id).name} · "
          if count == 1 { {first} } else { "{count} times, from {first}" }
        </small>
      </span>
    </summary>
    <ul>
      for i, it in group.warnings key i row_height 72 {
        <li>
          <b>"{words.day_and_year(it.night)}: "</b>
          {explain.trouble(source, it)}
          <small>"Last written by: {explain.last_write(source, it)}"</small>
        </li>
      }
    </ul>
  </details>
}
