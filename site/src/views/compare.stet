// The design beside its baseline: what was changed, and where the days without cooling now go.
import ../rules/changes
import ../workspace
import ./loss_chart { LossChart }

pub view Compare() {
  live edits = changes.between(workspace.baseline, workspace.design)

  <section class="panel">
    <header>
      <hgroup>
        <h2>"Changes since the baseline"</h2>
        <p>
          if @edits.is_empty() {
            "None yet. Move a part, seal a module or give a site a tool."
          } else {
            "The green and red figures are measured against the baseline."
          }
        </p>
      </hgroup>
      <button
        class="small"
        disabled={@edits.is_empty()}
        on.click={workspace.start_from(workspace.baseline)}
      >
        "Go back to the baseline"
      </button>
      <button
        class="small primary"
        disabled={@edits.is_empty()}
        on.click={workspace.start_from(workspace.design)}
      >
        "Make this the baseline"
      </button>
    </header>
    if not @edits.is_empty() {
      <ul class="edits">
        for at, sentence in @edits key at { <li>{sentence}</li> }
      </ul>
    }
  </section>
  <LossChart/>
}
