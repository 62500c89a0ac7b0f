import icons { Icon }
import ../rules/night
import ../rules/words
import ../store

// Moves the twelve months that the page checks.
pub view YearPicker() {
  (first, last) = (night.date(store.year.first), night.date(store.year.last))

  <div class="row year-picker">
    if not store.is_this_year {
      <button class="ghost" on.click={store.show_this_year()}>"Back to now"</button>
    }
    <button class="icon" aria-label="A year earlier" on.click={store.move_year(-1)}>
      <Icon name={icons.chevron_left}/>
    </button>
    <b>
      "{words.short_month(first.month)} {first.year} – {words.short_month(last.month)} {last.year}"
    </b>
    <button class="icon" aria-label="A year later" on.click={store.move_year(1)}>
      <Icon name={icons.chevron_right}/>
    </button>
  </div>
}
