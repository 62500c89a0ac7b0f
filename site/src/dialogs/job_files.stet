// The fields for the files that a job reads and writes.
import text_search
import unicode
import widgets/combobox { Option }
import ../rules/job { AgeUnit, Need }
import ../rules/job_form { InputForm, JobForm }
import ../rules/names
import ../rules/words
import ../store

// `typed` is what's in the field that has the focus, and hasn't been entered yet. Leaving the field
// enters it, except while `keeps_typed` is true.
pub view FileFields(edit draft: JobForm, edit typed: Text, keeps_typed: Bool) {
  <FilePicker
    id="reads"
    label="Reads"
    search={edit @typed}
    keeps_typed={keeps_typed}
    chosen={@draft.reads.map(input => input.file)}
    on.change={@draft.choose_inputs(value)}
  />
  for i, input in @draft.reads { <InputFields input={edit @draft.reads[i]}/> }
  if not @draft.reads.is_empty() {
    <small class="muted">
      "A job that needs each delivery is also warned if it would miss one, or get one twice."
    </small>
  }
  <FilePicker
    id="writes"
    label="Writes"
    search={edit @typed}
    keeps_typed={keeps_typed}
    chosen={@draft.writes}
    on.change={@draft.writes = value}
  />
}

// A name that isn't in the catalog is added to it when the job is saved.
view FilePicker(
  id: HtmlName,
  label: Str,
  edit search: Text,
  keeps_typed: Bool,
  chosen: List<Text>,
  on.change: List<Text>,
) {
  live matches = offered(@search, chosen)

  <div class="field">
    <label for={id}>{label}</label>
    <combobox.MultiSelect
      id={id}
      placeholder="Choose a file, or name a new one"
      allows_custom={not keeps_typed}
      chosen={chosen.map(as_option)}
      options={@matches.map(as_option)}
      on.search={@search = value}
      on.change={on.change(once_each(value.map(option => spelled(option.value))))}
    >
      view row(option) { <FileName name={option.label}/> }
      view chip(option) { <FileName name={option.label}/> }
    </combobox.MultiSelect>
  </div>
}

view FileName(name: Str) {
  <span class="file-name">{name}</span>
  if store.catalog.file_named(name) is none { <small>" (new)"</small> }
}

// Enter picks the first of these, so that has to be the name that was typed, and not a longer one.
// The list leaves out what's chosen already, so then it has to be empty.
fn offered(search: Str, chosen: [Text]) -> List<Text> {
  known = store.catalog.files.values().map(file => "{file.name}")
  typed = unicode.trim(search)
  if typed.is_empty() { return known }
  if chosen.any(name => names.is_same(name, typed)) { return [] }
  once_each([spelled(typed)] + known.filter(name => text_search.contains(name, typed)))
}

fn once_each(files: [Text]) -> List<Text> {
  var seen = Set<Text>()
  files.filter(name => seen.add(unicode.name_key(name)))
}

fn as_option(name: Text) -> Option { Option { value: name, label: name } }

// A known file is spelled as the catalog has it.
fn spelled(name: Text) -> Text {
  if store.catalog.file_named(name) is some(id) { store.catalog.file(id).name } else { name }
}

view InputFields(edit input: InputForm) {
  <div class="limit">
    <span class="file-name">{@input.file}</span>
    <select aria-label="What it needs of {@input.file}" value={edit @input.need}>
      for need in Need.all {
        <option value={need.name}>{words.capitalized(need.label)}</option>
      }
    </select>
    "at most"
    <input
      inputmode="numeric"
      aria-label="Age limit for {@input.file}"
      value={edit @input.max_age}
    />
    <select aria-label="Age unit for {@input.file}" value={edit @input.unit}>
      for unit in AgeUnit.all { <option value={unit.name}>{unit.plural}</option> }
    </select>
    "old"
  </div>
}
