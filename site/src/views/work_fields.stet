// The time and the tools that a piece of work takes.
import ../rules/typed_names
import ../rules/units { Minutes }
import ./figures { Figure, FigureField }
import ./name_picker { Choice, NamePicker }

// The form reads the minutes from the field for `figure`, which starts as `minutes`.
pub view WorkFields(
  verb: Str,
  figure: Figure,
  minutes: Minutes,
  edit tools: List<Text>,
  known_tools: [Text],
) {
  <fieldset class="work">
    <legend>"Time and tools to {verb} it"</legend>
    <FigureField figure={figure} required value={minutes}>
      <NamePicker
        aria-label="Tools to {verb}"
        placeholder="Add a tool"
        allows_custom={true}
        chosen={@tools}
        choices={known_tools.map(tool => Choice { value: tool, name: tool, label: tool })}
        on.change={@tools = typed_names.respelled(value, known_tools)}
      />
    </FigureField>
  </fieldset>
}
