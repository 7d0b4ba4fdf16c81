// Every fault, with its remedy at each site.
import fields
import icons { Icon }
import extra/data_table
import ../rules/design { Fault, Tier }
import ../rules/outcome { Outcome }
import ../rules/units { Rate }
import ../selection
import ../wording { Scale }
import ../workspace

data FaultRow { id: Int, name: Text, rate: Rate }
FaultRow is fields.Fields

pub view FaultTable() {
  live rows = workspace.design.faults.map(fault => FaultRow {
    id: fault.id,
    name: fault.name,
    rate: fault.rate,
  })

  live table = data_table.table(@rows, row => "{row.id}", columns(), is_paged: false)

  <data_table.Table
    table={@table}
    label="Remedies"
    class="faults"
    empty="No faults are listed yet."
  >
    view cell(row, field) {
      outcome = workspace.analysis.outcome_of(row.id) else return
      if Tier.from_name(field) is some(tier) {
        <Remedy outcome={outcome} tier={tier}/>
      } else {
        <FaultName fault={outcome.fault}/>
      }
    }
  </data_table.Table>
}

pub view TableKey() {
  <div class="key">
    <span class="cheapest">"Cheapest site"</span>
    for scale in Scale.all {
      <span><i class="scale" data-scale={scale}></i>{scale.label}</span>
    }
  </div>
}

fn columns() -> List<data_table.Column> {
  var all: List<data_table.Column> = [
    data_table.column("name", "Fault", sortable: false, cell_class: "wrap"),
  ]
  for tier in Tier.all {
    all.push(data_table.column(tier.name, tier.short_label, cell_class: "wrap", has_data: false))
  }

  all
}

// On a narrow screen the job sheet is below the table, where a change to it wouldn't be seen.
fn show_job(fault_id: Int, tier: Tier?) {
  selection.show_fault(fault_id, at: tier)
  Window.scroll_into_view("job-sheet")
}

view FaultName(fault: Fault) {
  <button
    class="plain fault-name"
    aria-current={selection.outcome?.fault.id == fault.id}
    on.click={show_job(fault.id, none)}
  >
    <b>"{fault.name} "</b>
    <small>"{wording.figure(fault.times_a_year(workspace.design.fleet.units))} a year"</small>
  </button>
}

view Remedy(outcome: Outcome, tier: Tier) {
  live is_shown = selection.outcome?.fault.id == outcome.fault.id and selection.tier == tier

  <button
    class="plain remedy"
    class.best={outcome.best_tier() == tier}
    data-tier={tier}
    aria-current={@is_shown}
    on.click={show_job(outcome.fault.id, tier)}
  >
    if outcome.at(tier) is some(repair) {
      scale = Scale.of(repair, workspace.design.assembly)
      <span class="spares">
        <i class="scale" data-scale={scale} role="img" aria-label={scale.label}></i>
        "{wording.spares_of(repair, workspace.design.assembly)} "
      </span>
      <small>{wording.toll(outcome.fault, repair)}</small>
    } else {
      <span class="unrepairable"><Icon name={icons.ban}/>"Unrepairable"</span>
    }
  </button>
}
