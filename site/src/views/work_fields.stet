// The time and the tools that a piece of work takes.
import unicode
import ../rules/units { Minutes }
import ./figures { Figure, FigureField }
import ./name_picker { Choice, NamePicker }

// The form reads the minutes from the field for `figure`, which starts as `minutes`.
pub view WorkFields(
  verb: Str,
  figure: Figure,
  minutes: Minutes,
  edit tools: List<Text>,
  known_tools: [Text],
) {
  <fieldset class="work">
    <legend>"Time and tools to {verb} it"</legend>
    <FigureField figure={figure} required value={minutes}>
      <NamePicker
        aria-label="Tools to {verb}"
        placeholder="Add a tool"
        allows_custom={true}
        chosen={@tools}
        choices={known_tools.map(tool => Choice { value: tool, name: tool, label: tool })}
        on.change={@tools = respelled(value, known_tools)}
      />
    </FigureField>
  </fieldset>
}

// Sites' tools are matched by name, so "wrench" has to become the "Wrench" that they already have.
// A known spelling is left alone, even if there's another, since other sites may have that one.
pub fn respelled(typed: [Text], known: [Text]) -> List<Text> {
  var tools = List<Text>()
  for name in typed {
    wanted = unicode.name_key(name)
    if wanted.is_empty() { continue }
    spelled = known.first_where(tool => tool == name)
      else known.first_where(tool => unicode.name_key(tool) == wanted)
      else tools.first_where(tool => unicode.name_key(tool) == wanted)
      else unicode.trim(name)
    if not tools.has(spelled) { tools.push(spelled) }
  }

  tools
}

expect respelled(["wrench ", " Saw", "WRENCH", " "], ["Wrench"]) == ["Wrench", "Saw"]
