// The single changes that would help most, each with a button to try it.
import fields
import extra/data_table
import widgets/toasts
import ../rules/ideas { Trial, ideas_for, shortlist }
import ../selection
import ../wording
import ../workspace
import ./difference { Difference }

// `rank` is the trial's place in the shortlist.
data IdeaRow { rank: Size, title: Text }
IdeaRow is fields.Fields

const columns = [
  data_table.column("title", "Change", sortable: false, cell_class: "wrap"),
  data_table.column("days", "Days without cooling", width: 150, numeric: true, has_data: false),
  data_table.column("cost", "Yearly cost", width: 150, numeric: true, has_data: false),
  data_table.column("stock", "Spares on shelves", width: 150, numeric: true, has_data: false),
  data_table.actions_column("Try it", width: 96),
]

pub view IdeaList() {
  var trials: List<Trial>? = none
  live rows = @trials.map(found => List.filled_by(found.size, rank => IdeaRow {
    rank,
    title: found[rank].title,
  }))

  live table = data_table.table(@rows, row => "{row.rank} {row.title}", columns, is_paged: false)

  // Each trial works out the whole design again, so the page gets a turn between them.
  task run_trials {
    restart on workspace.design

    @trials = none
    var tried = List<Trial>()
    for idea in ideas_for(workspace.design, workspace.analysis) {
      if Trial.of(idea, workspace.design, workspace.analysis) is some(trial) { tried.push(trial) }
      await sleep(1ms)
    }

    @trials = shortlist(tried, workspace.analysis)
  }

  <section class="panel">
    <hgroup>
      <h2>"What would help most"</h2>
      <p>
        "The page tries moving each item out of its module, unsealing each module, giving each site one more tool, packing one more, one fewer or none of each spare, and clearing each set pack. It doesn’t know what can be built, or what tools and training cost."
      </p>
    </hgroup>
    <data_table.Table
      table={@table}
      label="Ideas"
      class="in-pane"
      empty="None of those would save over 1% of the days or the cost."
    >
      view cell(row, field) {
        if @trials?.get(row.rank) is some(trial) { <Cell trial={trial} field={field}/> }
      }
    </data_table.Table>
  </section>
}

view Cell(trial: Trial, field: Str) {
  match field {
    "title" => <div>
      <b>"{trial.title} "</b>
      for sentence in wording.shift(trial.shift, "it") { <small>{sentence}</small> }
    </div>
    "actions" => <button class="small" aria-label="Try it: {trial.title}" on.click={try_out(trial)}>
      "Try it"
    </button>
    "days" if trial.rescued > 0 => <span class="better">
      "Makes {trial.rescued.with_noun("fault", "faults")} repairable"
    </span>
    _ if trial.rescued > 0 => <span class="muted">"Can’t compare"</span>
    "days" => <Difference amount={trial.days} unit={:days}/>
    "cost" => <Difference amount={trial.dollars} unit={:dollars}/>
    else => <Difference amount={trial.stock_dollars} unit={:dollars}/>
  }
}

fn try_out(take trial: Trial) {
  if not workspace.change(design => trial.idea.apply(edit design)) { return }
  if trial.idea is :move_out(item, _, _) | :unseal(item) { selection.show_item(item.id) }
  toasts.show("Done: {trial.title}.")
}
