// Every fault, with its remedy at each site.
import fields
import icons { Icon }
import extra/data_table
import ../rules/design { Tier }
import ../rules/outcome { Outcome }
import ../rules/units { Rate }
import ../wording { Scale }
import ../workspace

data FaultRow { id: Int, name: Text, rate: Rate }
FaultRow is fields.Fields

pub view FaultTable() {
  live rows = workspace.design.faults.map(fault => FaultRow {
    id: fault.id,
    name: fault.name,
    rate: fault.rate,
  })

  live table = data_table.table(@rows, row => "{row.id}", columns(), is_paged: false)

  <data_table.Table
    table={@table}
    label="Remedies"
    class="faults"
    empty="No faults are listed yet."
  >
    view cell(row, field) {
      outcome = workspace.analysis.outcome_of(row.id) else return
      if Tier.from_name(field) is some(tier) {
        <Remedy outcome={outcome} tier={tier}/>
      } else {
        times = outcome.fault.times_a_year(workspace.design.fleet.units)
        <div class="fault-name">
          <b>{row.name}</b> <small>"{wording.figure(times)} a year"</small>
        </div>
      }
    }
  </data_table.Table>
}

fn columns() -> List<data_table.Column> {
  var all: List<data_table.Column> = [data_table.column("name", "Fault", cell_class: "wrap")]
  for tier in Tier.all {
    all.push(data_table.column(tier.name, tier.short_label, cell_class: "wrap", has_data: false))
  }

  all
}

view Remedy(outcome: Outcome, tier: Tier) {
  live is_best = outcome.best_tier() == tier

  <div class="remedy" class.best={@is_best}>
    if outcome.at(tier) is some(repair) {
      scale = Scale.of(repair, workspace.design.assembly)
      <div class="spares">
        <i class="scale" data-scale={scale} role="img" aria-label={scale.label}></i>
        {wording.spares_of(repair, workspace.design.assembly)}
      </div>
      <small>
        "{wording.rounded_cents(repair.cost())} · {wording.outage(repair.days_without_cooling)}"
      </small>
    } else {
      <div class="unrepairable"><Icon name={icons.ban}/>"Unrepairable"</div>
    }
  </div>
}
