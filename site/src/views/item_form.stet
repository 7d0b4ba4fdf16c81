// The dialog that adds a part or a module, or edits one.
import widgets/dialog
import ../rules/assembly { Item, Kind, Work, tool_list }
import ../rules/design { Fault }
import ../rules/edits
import ../rules/units { Minutes, Name, Price, Rate }
import ../selection
import ../workspace
import ./figures { FigureField }
import ./form_save { SaveButton, StaleWarning }
import ./work_fields { WorkFields }

// With no `existing` item, this adds one to the selected module, or beside the selected part.
pub view ItemForm(existing: Item?, kind: Kind, on.close) {
  var name: Text = existing?.name else ""
  var includes_contents = existing?.price_includes_contents else false
  var is_used_up = existing?.used_up_by_opening else false
  var tools_to_replace: List<Text> = existing?.swapping.tools else []
  var tools_to_open: List<Text> = existing?.opening.tools else []

  // The figures start from this, and are then kept by their fields until Save reads them.
  var as_opened = existing
  live is_stale = existing != @as_opened
  live known_tools = tool_list(workspace.design.tools() + @tools_to_replace + @tools_to_open)
  live title = if existing is some(item) {
    "Edit {item.name}"
  } else {
    "Add a {kind.name} to {selection.holder.name}"
  }

  fn save(price: Price, part_rate: Rate?, minutes_to_replace: Minutes, minutes_to_open: Minutes) {
    item = Item {
      id: existing?.id else workspace.unused_id(),
      name: Name.of(@name.trim()) else return,
      kind,
      price,
      price_includes_contents: @includes_contents,
      swapping: Work { minutes: minutes_to_replace, tools: @tools_to_replace },
      opening: Work { minutes: minutes_to_open, tools: @tools_to_open },
      // Another tab's file can make this part a module while its form is open.
      used_up_by_opening: kind == :part and @is_used_up,
    }

    is_saved = if existing is none {
      add(item, part_rate)
    } else {
      workspace.change(design => edits.update_item(edit design, item))
    }

    if is_saved { on.close() }
  }

  <dialog.AlertDialog aria-label={@title} on.close={on.close()}>
    // allow(unchecked-edit): once another tab changes it, the form warns and offers "Save anyway".
    <form on.submit={save(form)}>
      <h2>{@title}</h2>
      <label>"Name" <input autofocus required value={edit @name}/></label>
      <div class="fields">
        <FigureField
          figure={:price}
          hint={price_hint(kind, @includes_contents)}
          required
          value={@as_opened?.price}
        />
        if existing is none and kind == :part {
          <FigureField figure={:part_rate} hint="Optional. It adds a fault for this part."/>
        }
      </div>
      if kind == :part {
        <label>
          <input type="checkbox" checked={edit @is_used_up}/>
          "Replace whenever its module is opened"
        </label>
        // Save needs minutes to open. A part's go unused, but any that a file gave it are kept.
        <input type="hidden" name="minutes_to_open" value={@as_opened?.opening.minutes else 0}/>
      } else {
        <label>
          <input type="checkbox" checked={edit @includes_contents}/>
          "The price includes the contents"
        </label>
        <WorkFields
          verb="open"
          figure={:minutes_to_open}
          minutes={@as_opened?.opening.minutes else 5}
          tools={edit @tools_to_open}
          known_tools={@known_tools}
        />
      }
      <WorkFields
        verb="replace"
        figure={:minutes_to_replace}
        minutes={@as_opened?.swapping.minutes else 15}
        tools={edit @tools_to_replace}
        known_tools={@known_tools}
      />
      <small>"No site has a new tool until you tick it under Sites."</small>
      if @is_stale { <StaleWarning/> }
      <footer>
        <button type="button" on.click={on.close()}>"Cancel"</button>
        <SaveButton is_stale={@is_stale} disabled={@name.is_blank()}/>
      </footer>
    </form>
  </dialog.AlertDialog>
}

table price_hint(kind: Kind, includes_contents: Bool) -> Str {
  :part | _     => "What one spare costs."
  _     | true  => "What a whole spare costs. It goes up or down by whatever is moved in or out."
  _     | false => "The housing alone. The price of whatever is inside is added."
}

fn add(item: Item, failure_rate: Rate?) -> Bool {
  into = selection.holder.id
  is_added = workspace.change(design => {
    edits.add_item(edit design, item, into)
    if failure_rate is some(rate) {
      edits.put_fault(edit design, Fault {
        id: design.unused_id(workspace.baseline),
        name: "{item.name} fails",
        breaks: [item.id],
        rate,
      })
    }
  })

  if is_added { selection.show_item(item.id) }
  is_added
}
