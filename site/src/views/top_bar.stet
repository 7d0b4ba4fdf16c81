import icons { Icon }
import ../workspace
import ./file_menu { FileMenu }

pub view TopBar() {
  <header class="top-bar">
    <span class="mark"><Icon name={icons.snowflake}/></span>
    <h1>"Which Spares to Stock"</h1>
    <p>"Part, module or whole unit? The cheapest fix for each vaccine refrigerator fault."</p>
    if workspace.is_example {
      <span class="badge wide-only">"Example, with made-up figures"</span>
    }
    <div class="commands">
      <button
        class="ghost icon"
        aria-label="Undo"
        data-tip="Undo"
        disabled={not workspace.can_undo}
        on.click={workspace.step_back()}
      >
        <Icon name={icons.undo_2}/>
      </button>
      <button
        class="ghost icon"
        aria-label="Redo"
        data-tip="Redo"
        disabled={not workspace.can_redo}
        on.click={workspace.step_forward()}
      >
        <Icon name={icons.redo_2}/>
      </button>
      <FileMenu/>
    </div>
  </header>
}
