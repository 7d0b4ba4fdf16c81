// The dialog that adds a fault, or edits or deletes one.
import unicode
import widgets/dialog
import ../rules/design { Fault }
import ../rules/edits
import ../rules/typed_names
import ../rules/units { Id, Name, Rate }
import ../selection
import ../workspace
import ./figures { FigureField }
import ./form_save { SaveButton, StaleWarning }
import ./name_picker { Choice, NamePicker }

pub view FaultForm(existing: Fault?, on.close) {
  var name: Text = existing?.name else ""
  var stops_cooling = existing?.stops_cooling else true
  var chosen: List<Id> = existing?.breaks else []
  var typed_item = ""
  var is_item_refused = false
  var as_opened = existing
  live is_stale = existing != @as_opened

  // Another tab may have deleted an item since it was chosen.
  live breaks = @chosen.filter(id => workspace.design.assembly.row_of(id) is not none)
  live has_typed_item = not unicode.trim(@typed_item).is_empty()
  live title = if existing is none { "Add a fault" } else { "Edit the fault" }

  fn save(rate: Rate) {
    var ids = @breaks
    if @has_typed_item {
      items = workspace.design.assembly.items
      row = typed_names.only_named(items.map(item => item.name), @typed_item) else {
        @is_item_refused = true
        return Window.focus("broken-items")
      }

      if not ids.has(items[row].id) { ids.push(items[row].id) }
    }

    fault = Fault {
      id: existing?.id else workspace.unused_id(),
      name: Name.of(@name.trim()) else return,
      breaks: ids,
      rate,
      stops_cooling: @stops_cooling,
    }

    if not workspace.change(design => edits.put_fault(edit design, fault)) { return }
    selection.show_fault(fault.id)
    on.close()
  }

  fn delete(id: Int) {
    workspace.change(design => edits.remove_fault(edit design, id))
    on.close()
  }

  <dialog.AlertDialog aria-label={@title} on.close={on.close()}>
    // allow(unchecked-edit): once another tab changes it, the form warns and offers "Save anyway".
    <form on.submit={save(form)}>
      <h2>{@title}</h2>
      <label>"What happens" <input autofocus required value={edit @name}/></label>
      <BrokenItems
        ids={edit @chosen}
        is_refused={@is_item_refused}
        on.search={(@typed_item, @is_item_refused) = (value, false)}
      />
      <FigureField figure={:rate} required value={@as_opened?.rate}/>
      <label>
        <input type="checkbox" checked={edit @stops_cooling}/>"Cooling stops until it’s repaired"
      </label>
      if @is_stale { <StaleWarning/> }
      <footer>
        if existing is some(fault) {
          <button type="button" class="ghost danger" on.click={delete(fault.id)}>
            "Delete fault"
          </button>
        }
        <button type="button" on.click={on.close()}>"Cancel"</button>
        <SaveButton
          is_stale={@is_stale}
          disabled={@name.is_blank() or (@breaks.is_empty() and not @has_typed_item)}
        />
      </footer>
    </form>
  </dialog.AlertDialog>
}

view BrokenItems(edit ids: List<Id>, is_refused: Bool, on.search: Text) {
  live assembly = workspace.design.assembly
  live choices = @assembly.items.map(item => Choice {
    value: "{item.id}",
    name: item.name,
    label: @assembly.label_of(item.id),
  })

  // This floats under the field, where it would cover a refusal.
  live no_options = if is_refused { "" } else { "No item has that name." }

  <div class="stack tight">
    <label for="broken-items">"What it breaks"</label>
    <NamePicker
      id="broken-items"
      placeholder="Add an item"
      no_options={@no_options}
      chosen={@ids.map(id => "{id}")}
      choices={@choices}
      aria-invalid={is_refused}
      on.search={on.search(value)}
      on.change={@ids = value.filter_map(id => Id.of(try id.to_int()))}
    />
    if is_refused {
      <small class="field-error" role="alert">
        "Pick an item from the list, or clear the text."
      </small>
    }
    <small>"They’re all replaced in one repair, so a cover that they share is opened once."</small>
  </div>
}
