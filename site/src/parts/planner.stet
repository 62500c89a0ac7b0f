// The year as a wall planner: a row for each month, with the weekdays lined up in columns.
import time
import ../rules/night { Night, Span, Weekday }
import ../rules/summary
import ../rules/warning { Kind }
import ../rules/words
import ../store

// A month of 31 days that begins on a Sunday reaches the 37th column.
const columns = 37

// With a `kind`, only its warnings are marked.
pub view Planner(kind: Kind?) {
  <div class="planner">
    <div class="month weekdays" aria-hidden="true">
      <span></span>
      for column in 0..columns { <span>{Weekday.all[column % 7].label[..1]}</span> }
    </div>
    for month in store.year.months() key "{month}" { <Month month={month} kind={kind}/> }
  </div>
  <ul class="legend">
    <li>
      <span class="day sample"></span>
      if kind is none { "A clear night" } else { "No warning of this kind" }
    </li>
    <li><span class="day sample holiday"></span>"A holiday in some calendar"</li>
    <li><span class="day sample today"></span>"Tonight"</li>
    <li>"Choose a night to see its runs."</li>
  </ul>
}

view Month(month: time.YearMonth, kind: Kind?) {
  nights = Span.of_month(month)

  <div class="month" role="group" aria-label={words.month_and_year(month)}>
    <b>"{words.short_month(month.month)} " <small>"{month.year}"</small></b>
    for blank in 0..Int(night.weekday(nights.first)) key blank { <span></span> }
    for date in nights.nights() { <Day date={date} kind={kind}/> }
  </div>
}

view Day(date: Night, kind: Kind?) {
  live kinds = summary.kinds(summary.of_kind(store.forecast.warnings_on(date), kind))
  live holidays = summary.holidays_on(store.catalog, store.forecast, date)
  live notes = @kinds.map(it => "{it.label}") + @holidays
  live label = if @notes.is_empty() {
    words.day_and_year(date)
  } else {
    "{words.day_and_year(date)}: {@notes.join(", ")}"
  }

  // Tab stops only at the nights that have warnings.
  <a
    class="day"
    class.weekend={night.weekday(date) is :saturday | :sunday}
    class.holiday={not @holidays.is_empty()}
    class.today={date == night.of(store.today)}
    class.troubled={not @kinds.is_empty()}
    href="/nights/{night.date(date)}"
    tabindex={if @kinds.is_empty() { -1 } else { 0 }}
    aria-label={@label}
    data-tip={@label}
  >
    for it in @kinds { <i data-kind={it.name}></i> }
    <span>"{night.date(date).day}"</span>
  </a>
}
