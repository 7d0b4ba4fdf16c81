// Starting, opening and saving a design.
import icons { Icon }
import uploads
import widgets/dialog
import widgets/menus { Menu, MenuItem }
import ../example
import ../exchange
import ../rules/design { Design }
import ../workspace

pub view FileMenu() {
  var is_opening = false

  <Menu class="ghost" aria-label="File">
    view label() { "File" <Icon name={icons.chevron_down}/> }
    <MenuItem on.click={exchange.save_design()}>"Save the design to a file"</MenuItem>
    <MenuItem on.click={@is_opening = true}>"Open a design…"</MenuItem>
    <MenuItem on.click={start_over(example.empty_refrigerator())}>"Start an empty design"</MenuItem>
    <MenuItem on.click={start_over(example.solar_refrigerator())}>
      "Start from the example"
    </MenuItem>
  </Menu>
  if @is_opening { <OpenDialog on.close={@is_opening = false}/> }
  <dialog.ConfirmDialog/>
}

const warning =
  "It replaces your design and its baseline. Undo brings them back until you leave the page."

action start_over(take design: Design) {
  skip if running

  if await dialog.confirm("Start over?", detail: warning, accept: "Start over") {
    workspace.start_from(design)
  }
}

view OpenDialog(on.close) {
  fn open(files: [File]) {
    exchange.open_design(files.first() else return)
    on.close()
  }

  <dialog.Dialog aria-label="Open a design" on.close={on.close()}>
    <div class="stack">
      <h2>"Open a design"</h2>
      <p class="muted">{warning}</p>
      <uploads.DropZone class="empty" on.files={open(value)}>
        <p>"Drop a saved design here."</p>
        <uploads.FileButton accept=".json" on.files={open(value)}>
          "Choose a file"
        </uploads.FileButton>
      </uploads.DropZone>
      <button on.click={on.close()}>"Cancel"</button>
    </div>
  </dialog.Dialog>
}
