// The time and the tools that a piece of work takes.
import unicode
import ../rules/assembly { Work }
import ./name_picker { Choice, NamePicker }

pub view WorkFields(verb: Str, edit work: Work, known_tools: [Text]) {
  <fieldset class="work">
    <legend>"Time and tools to {verb} it"</legend>
    <span class="input">
      <input
        aria-label="Minutes to {verb}"
        inputmode="numeric"
        required
        value={edit @work.minutes}
      />
      <span class="unit" aria-hidden="true">"min"</span>
    </span>
    <NamePicker
      aria-label="Tools to {verb}"
      placeholder="Add a tool"
      allows_custom={true}
      chosen={@work.tools}
      choices={known_tools.map(tool => Choice { value: tool, name: tool, label: tool })}
      on.change={@work.tools = respelled(value, known_tools)}
    />
  </fieldset>
}

// Sites' tools are matched by name, so "wrench" has to become the "Wrench" that they already have.
// A known spelling is left alone, even if there's another, since other sites may have that one.
pub fn respelled(typed: [Text], known: [Text]) -> List<Text> {
  var tools = List<Text>()
  for name in typed {
    wanted = unicode.name_key(name)
    if wanted.is_empty() { continue }
    spelled = known.first_where(tool => tool == name)
      else known.first_where(tool => unicode.name_key(tool) == wanted)
      else tools.first_where(tool => unicode.name_key(tool) == wanted)
      else unicode.trim(name)
    if not tools.has(spelled) { tools.push(spelled) }
  }

  tools
}

expect respelled(["wrench ", " Saw", "WRENCH", " "], ["Wrench"]) == ["Wrench", "Saw"]
