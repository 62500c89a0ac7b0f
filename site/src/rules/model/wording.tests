// Checks the sentences of generated warnings.
import ../forecast { Forecast }
import ../tables/warning_lines
import ../words
import ./model { Play }
import ./translation { as_catalog, finding_of }
import ./world { World }

fn Play.name(self) -> Text {
  if @is_extra { return "Job {@job} (extra run)" }
  if @is_moved { return "Job {@job} (moved run, due {words.day(@due)})" }
  if @due == @night { "Job {@job}" } else { "Job {@job} (due {words.day(@due)})" }
}

test "no two warnings read alike, and each says which runs it means" (generated: World) {
  set_time_limit(120s)
  world = generated.busy()
  warnings = Forecast(as_catalog(world), world.span()).warnings
  listed = warning_lines.of(as_catalog(world), warnings)
  expect Set.of(listed.map(it => (it.date, it.file, it.detail, it.last_write))).size == listed.size

  for at, it in warnings.map(finding_of) {
    verb = if it.kind == "overwritten" { "replaces" } else { "starts" }
    expect it.kind == "collision" or listed[at].detail.starts_with("{it.about[0].name()} {verb}")
    if it.last_write is some(write) {
      expect listed[at].last_write.starts_with("{write.name()}, night of")
    }
  }
}
