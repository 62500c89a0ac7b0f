// The search's own reading of a file. How far it takes a preview is tested in reach.tests.
import ./forecast { Forecast }
import ./helpers { bad_inputs, claims, run_of }
import ./shared_file { Month, Office }

test "the search finds the stale and missing files that a forecast does" (
  office: Office,
  from: Month,
) {
  catalog = office.catalog()
  year = Span.year_from(from.date().year_month())
  warnings = bad_inputs(Forecast(catalog, year).warnings)
  search = Expander(catalog)
  for id, _ in catalog.jobs {
    lacks = search.lacks(id, search.history(claims, year), year)
    expect Set.of(lacks.map(it => ((id, it.night, it.slot), it.kind)))
      == Set.of(warnings.filter(it => it.job == id).map(it => (run_of(it), it.kind())))
  }
}
