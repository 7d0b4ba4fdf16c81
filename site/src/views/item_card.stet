// The item that's selected in the outline, and what can be done with it.
import icons { Icon }
import widgets/toasts
import ../rules/assembly { Item }
import ../rules/design { Design }
import ../rules/edits { Refusal }
import ../wording
import ../workspace
import ./item_form { ItemForm }

pub view ItemCard(item: Item, row: Size) {
  var is_editing = false

  <section class="item-card" aria-label="Selected item">
    <h3>{item.name}</h3>
    <dl>
      <dt>"Replace"</dt>
      <dd>
        {wording.effort(item.swapping)}
        if item.used_up_by_opening { ", whenever its module is opened" }
      </dd>
      <dt>"Open"</dt>
      <dd>
        match item.kind {
          :part => "A part has nothing inside"
          :module => "{wording.effort(item.opening)}"
          :sealed_module => "Never, since it’s sealed"
        }
      </dd>
      <dt>"Inside"</dt>
      <dd class="holder">
        if row == 0 { "Nothing. It’s the whole unit" } else { <Holder item={item} row={row}/> }
      </dd>
    </dl>
    <div class="actions">
      <button class="small" aria-label="Edit item" on.click={@is_editing = true}>
        <Icon name={icons.pencil}/>"Edit"
      </button>
      if item.kind != :part { <SealButton item={item}/> }
      if row > 0 and item.kind != :part {
        <button
          class="small"
          on.click={remove(item.name, design => edits.ungroup(edit design, item.id))}
        >
          "Ungroup"
        </button>
      }
      if row > 0 {
        <button
          class="small icon ghost danger"
          aria-label="Delete item"
          data-tip="Delete"
          on.click={remove(item.name, design => edits.remove_item(edit design, item.id))}
        >
          <Icon name={icons.trash_2}/>
        </button>
      }
    </div>
  </section>
  if @is_editing {
    <ItemForm key={item.id} existing={copy item} kind={item.kind} on.close={@is_editing = false}/>
  }
}

// Faults go along with their items, which would be easy to miss.
fn remove(take name: Text, removal: fn(edit Design) fails Refusal) {
  fault_count = workspace.design.faults.size
  if not workspace.change(removal) { return }
  lost = fault_count - workspace.design.faults.size
  faults = if lost == 0 { "" } else { ", and {lost.with_noun("fault", "faults")} with it" }
  toasts.show("Removed {name}{faults}.")
}

// This does what dragging does, for anyone who'd rather not drag.
view Holder(item: Item, row: Size) {
  assembly = workspace.design.assembly
  holder: Int = assembly.parent_of(item.id)?.id else return
  others = assembly.items[..row] + assembly.items[assembly.end_of(row)..]

  <select
    aria-label="Inside"
    value={holder}
    on.change={workspace.change(design => edits.move_item(edit design, item.id, value))}
  >
    for other in others {
      if other.kind != :part {
        <option value={other.id}>{assembly.label_of(other.id)}</option>
      }
    }
  </select>
}

view SealButton(item: Item) {
  live is_sealed = item.kind == :sealed_module
  live toggled = Item { ..item, kind: if @is_sealed { :module } else { :sealed_module } }

  <button
    class="small"
    on.click={workspace.change(design => edits.update_item(edit design, @toggled))}
  >
    if @is_sealed { "Unseal" } else { "Seal" }
  </button>
}
