// A field for choosing several things by name. Enter takes the first that it lists, so a name
// that's typed in full comes before those that only hold it.
import widgets/combobox { MultiSelect, Option }
import ../rules/typed_names

// `name` is what's typed to find it, and `label` is what's shown.
pub data Choice { value: Text, name: Text, label: Text }

fn Choice.option(self) -> Option { Option { value: @value, label: @label } }

// MultiSelect doesn't list what's chosen, which would leave another name first. So a chosen one
// that's typed again is listed with this before its value. A line break can't be typed.
const again = "again\n"

// `chosen` has values, and so does `on.change`, which is given each once. `on.search` is given the
// text in the field whenever that changes.
pub view NamePicker(
  chosen: [Text],
  choices: [Choice],
  allows_custom: Bool = false,
  no_options: Str? = none,
  on.search: Text,
  on.change: List<Text>,
  ...MultiSelect,
) {
  var typed = ""
  var restarts = 0
  live names = choices.map(choice => choice.name)
  live taken = chosen.filter_map(value => choices.find_where(choice => choice.value == value))
  live options = typed_names.offered(@names, @typed, @taken).map(at => if @taken.has(at) {
    Option { value: again + choices[at].value, label: "{choices[at].label} (already chosen)" }
  } else {
    choices[at].option()
  })

  // A name is still there after Enter only if the list was closed. MultiSelect would then enter it
  // as a custom one, or else leave the key to the form. Its text is cleared by starting it over.
  fn take_typed_name(key: KeyEvent) {
    if allows_custom { return }
    at = typed_names.meant(@names, @typed, @taken) else return
    key.prevent_default()
    if not @taken.has(at) { on.change(chosen + [choices[at].value]) }
    search("")
    @restarts += 1
  }

  fn search(text: Str) {
    @typed = text
    on.search(text)
  }

  <MultiSelect
    key={@restarts}
    autofocus={@restarts > 0}
    chosen={@taken.map(at => choices[at].option())}
    options={@options}
    allows_custom={allows_custom}
    no_options={no_options}
    on.search={search(value)}
    on.keydown.enter={take_typed_name(event)}
    on.change={on.change(values_of(value))}
    ...
  />
}

fn values_of(options: [Option]) -> List<Text> {
  var values = List<Text>()
  for option in options {
    value = option.value.strip_prefix(again) else option.value
    if not values.has(value) { values.push(value) }
  }

  values
}
