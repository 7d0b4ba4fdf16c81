// The time and the tools that a piece of work takes.
import text_search
import unicode
import widgets/combobox { MultiSelect, Option }
import ../rules/assembly { Work }

pub view WorkFields(verb: Str, edit work: Work, known_tools: [Text]) {
  var search = ""
  live offered = known_tools.filter(tool => text_search.contains(tool, @search))

  <fieldset class="work">
    <legend>"Time and tools to {verb} it"</legend>
    <span class="input">
      <input
        aria-label="Minutes to {verb}"
        inputmode="numeric"
        required
        value={edit @work.minutes}
      />
      <span class="unit" aria-hidden="true">"min"</span>
    </span>
    <MultiSelect
      aria-label="Tools to {verb}"
      placeholder="Add a tool"
      allows_custom={true}
      chosen={options_for(@work.tools)}
      options={options_for(@offered)}
      on.search={@search = value}
      on.change={@work.tools = respelled(value.map(option => option.value), known_tools)}
    />
  </fieldset>
}

fn options_for(tools: [Text]) -> List<Option> {
  tools.map(tool => Option { value: tool, label: tool })
}

// Sites' tools are matched by name, so "wrench" has to become the "Wrench" that they already have.
// A known spelling is left alone, even if there's another, since other sites may have that one.
pub fn respelled(typed: [Text], known: [Text]) -> List<Text> {
  var tools = List<Text>()
  for name in typed {
    wanted = unicode.name_key(name)
    if wanted.is_empty() { continue }
    spelled = known.first_where(tool => tool == name)
      else known.first_where(tool => unicode.name_key(tool) == wanted)
      else tools.first_where(tool => unicode.name_key(tool) == wanted)
      else unicode.trim(name)
    if not tools.has(spelled) { tools.push(spelled) }
  }

  tools
}

expect respelled(["wrench ", " Saw", "WRENCH", " "], ["Wrench"]) == ["Wrench", "Saw"]
