// Every job's exceptions, in one list.
import ../parts/exception_table { ExceptionTable }
import ../parts/layout { Layout }
import ../rules/listing
import ../store

view ExceptionsScreen() at "/exceptions" in Layout {
  live lines = listing.exceptions(store.catalog, store.forecast)

  <title>"Exceptions · Nightwatch"</title>
  <header>
    <hgroup>
      <h1>"Exceptions"</h1>
      <p>"Each one skips or moves the run that's due on a date, or adds a run."</p>
    </hgroup>
  </header>
  <ExceptionTable lines={@lines}/>
}
