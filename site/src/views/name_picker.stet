// A field for choosing several things by name. Enter takes the first that it lists, so a name that's
// typed in full comes before those that only hold it.
import widgets/combobox { MultiSelect, Option }
import ../rules/typed_names

// `name` is what's typed to find it, and `label` is what's shown.
pub data Choice { value: Text, name: Text, label: Text }

fn Choice.option(self) -> Option { Option { value: @value, label: @label } }

// MultiSelect doesn't list what's chosen, which would leave another name first. So a chosen one
// that's typed again is listed with this before its value. A line break can't be typed.
const again = "again\n"

// `chosen` has values, and so does `on.change`, which is given each once. `on.search` is given the
// text in the field whenever that changes.
pub view NamePicker(
  chosen: [Text],
  choices: [Choice],
  allows_custom: Bool = false,
  no_options: Str? = none,
  on.search: Text,
  on.change: List<Text>,
  ...MultiSelect,
) {
  var typed = ""
  live names = choices.map(choice => choice.name)
  live taken = chosen.filter_map(value => choices.find_where(choice => choice.value == value))
  live options = typed_names.offered(@names, @typed, @taken).map(at => if @taken.has(at) {
    Option { value: again + choices[at].value, label: "{choices[at].label} (already chosen)" }
  } else {
    choices[at].option()
  })

  <MultiSelect
    chosen={@taken.map(at => choices[at].option())}
    options={@options}
    allows_custom={allows_custom}
    no_options={no_options}
    on.search={
      @typed = value
      on.search(value)
    }
    on.change={on.change(values_of(value))}
    ...
  />
}

fn values_of(options: [Option]) -> List<Text> {
  var values = List<Text>()
  for option in options {
    value = option.value.strip_prefix(again) else option.value
    if not values.has(value) { values.push(value) }
  }

  values
}
