// The page's frame: the outline on one side, and what follows from it on the other.
import widgets/shortcuts { Command }
import widgets/toasts
import widgets/tooltips
import ./views/figures { Refusals }
import ./views/outline { Outline }
import ./views/results { Results }
import ./views/top_bar { TopBar }
import ./views/totals { Totals }
import ./workspace

type Shortcut = undo | redo

const commands = [
  Command { id: Shortcut.undo, label: "Undo", keys: "mod+z" },
  Command { id: Shortcut.redo, label: "Redo", keys: "mod+shift+z" },
]

view Page() {
  var listener = shortcuts.Listener()

  <div
    class="app"
    on.keydown={match @listener.press(event, commands) else return {
      :undo => workspace.step_back()
      :redo => workspace.step_forward()
    }}
  >
    <TopBar/>
    <Totals/>
    <Outline/>
    <Results/>
    <Refusals/>
    <toasts.ToastList/>
    <tooltips.Tooltips/>
  </div>
}
