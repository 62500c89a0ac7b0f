// Every job's exceptions, in one list.
import icons { Icon }
import ../dialogs/exception_editor { ExceptionDialog, ExceptionTask }
import ../parts/exception_table { ExceptionTable }
import ../parts/layout { Layout }
import ../rules/exception_form { ExceptionForm }
import ../rules/tables/exception_lines
import ../rules/night
import ../store

view ExceptionsScreen() at "/exceptions" in Layout {
  var open: ExceptionTask? = none

  live lines = exception_lines.of(store.catalog, store.forecast)

  <title>"Exceptions · Nightwatch"</title>
  <header>
    <hgroup>
      <h1>"Exceptions"</h1>
      <p>"Each one skips or moves the run that's due on a date, or adds a run."</p>
    </hgroup>
    <button
      class="primary"
      on.click={@open = :add(ExceptionForm(:skip, none, night.of(store.today)))}
    >
      <Icon name={icons.plus}/>"Add an exception"
    </button>
  </header>
  <ExceptionTable lines={@lines} on.open={@open = value}/>
  if @open is some(chosen) {
    <ExceptionDialog chosen={chosen} on.close={@open = none}/>
  }
}
