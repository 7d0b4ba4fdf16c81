// Setting and clearing a pack: beside a spare that's listed, or for any item.
import icons { Icon }
import widgets/dialog
import ../rules/design { Tier }
import ../rules/edits
import ../rules/kit_lines { Line }
import ../rules/units { Id, Pack }
import ../workspace
import ./figures { FigureField, pack_label }

fn set_pack(tier: Tier, id: Id, pack: Pack?) -> ignorable Bool {
  workspace.change(design => edits.set_pack(edit design, tier, id, pack))
}

// The field is empty while the pack is automatic.
pub view PackField(tier: Tier, line: Line) {
  <span class="input pack">
    <input
      aria-label={pack_label(line.name, tier)}
      inputmode="numeric"
      placeholder="Automatic"
      value={line.pack}
      on.change={set_pack(tier, line.id, value)}
    />
    if line.pack is not none {
      <button
        class="small icon ghost"
        aria-label="Clear the pack of {line.name} at the {tier.name}"
        data-tip="Clear"
        on.click={set_pack(tier, line.id, none)}
      >
        <Icon name={icons.x}/>
      </button>
    }
  </span>
}

pub view PackForm(tier: Tier, on.close) {
  fn save(id: Id, pack: Pack) {
    if set_pack(tier, id, pack) { on.close() }
  }

  <dialog.Dialog aria-label="Set a pack" on.close={on.close()}>
    <form on.submit={save(form)}>
      <h2>"Set a pack at the {tier.name}"</h2>
      <label>
        "Item"
        <select name="id" required>
          <option value="">"Choose one"</option>
          for item in workspace.design.assembly.items {
            <option value={item.id}>{workspace.design.assembly.label_of(item.id)}</option>
          }
        </select>
      </label>
      <FigureField figure={:pack} required/>
      <small>"Nothing is stocked until a repair that’s sent here uses it."</small>
      <footer>
        <button type="button" on.click={on.close()}>"Cancel"</button>
        <button class="primary">"Save"</button>
      </footer>
    </form>
  </dialog.Dialog>
}
