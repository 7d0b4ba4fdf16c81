// A bar for each fault's days without cooling, above the baseline's where that differs.
import ../rules/analysis { Analysis }
import ../rules/design { Design, Tier }
import ../wording
import ../workspace
import ./difference { Difference }

// What one fault costs the fleet in a year. There's no tier if it isn't listed or no site can
// repair it, and then its days are unknown, unless it never happens.
data Loss { remedy: Text, tier: Tier? = none, days: F64? = none }

data Pair { key id: Int, name: Text, before: Loss, now: Loss }

fn Pair.most_days(self) -> F64 { max(@before.days else 0.0, @now.days else 0.0) }

fn loss_in(design: Design, analysis: Analysis, fault_id: Int) -> Loss {
  outcome = analysis.outcome_of(fault_id) else return Loss { remedy: "Not listed" }
  (tier, repair) = outcome.best() else return Loss {
    remedy: "No site can repair it",
    days: if outcome.is_stranded() { none } else { 0.0 },
  }

  spares = repair.replaced_rows().map(
    row => workspace.design.assembly.label_from(design.assembly, design.assembly.items[row].id)
  )
  waiting = analysis.waiting_days_of(fault_id) else panic("the fault is listed")
  Loss {
    remedy: "{spares.join(" + ")} at the {tier.name}",
    tier,
    days: repair.days_without_cooling * outcome.fault.times_a_year(design.fleet.units) + waiting,
  }
}

// Every fault of either design, with the worst first.
fn pairs() -> List<Pair> {
  removed =
    workspace.baseline.faults.filter(fault => workspace.analysis.outcome_of(fault.id) is none)
  var all = (workspace.design.faults + removed).map(fault => Pair {
    id: fault.id,
    name: fault.name,
    before: loss_in(workspace.baseline, workspace.baseline_analysis, fault.id),
    now: loss_in(workspace.design, workspace.analysis, fault.id),
  })

  all.sort_with((first, second) => first.most_days() > second.most_days())
  all
}

pub view LossChart() {
  live rows = pairs()
  live scale = max(@rows.first()?.most_days() else 0.0, 1.0)

  <section class="panel">
    <header>
      <hgroup><h2>"Days without cooling a year, by fault"</h2></hgroup>
      <div class="key">
        for tier in Tier.all {
          <small><i data-tier={tier}></i>{tier.short_label}</small>
        }
        <small><i></i>"Baseline"</small>
      </div>
    </header>
    if @rows.is_empty() { <p class="muted">"No faults are listed yet."</p> }
    <ol class="losses">
      for pair in @rows { <LossRow pair={pair} scale={@scale}/> }
    </ol>
  </section>
}

view LossRow(pair: Pair, scale: F64) {
  <li>
    <div class="words">
      <b>"{pair.name} "</b>
      <small>
        if pair.before.remedy != pair.now.remedy { "{pair.before.remedy} → " }
        "{pair.now.remedy} "
      </small>
    </div>
    <div class="bars">
      if pair.now.days is some(days) {
        <div class="now">
          <i data-tier={pair.now.tier} style.width="{percent_of(days, scale)}%"></i>
          "{wording.figure(days)} "
          if pair.before.days is some(earlier) and earlier != days {
            <Difference amount={days - earlier} unit={:days}/>
          }
        </div>
      }
      if pair.before.days is some(earlier) and earlier != pair.now.days {
        <div class="before">
          <i style.width="{percent_of(earlier, scale)}%"></i>"was {wording.figure(earlier)}"
        </div>
      }
    </div>
  </li>
}

// The longest bar leaves room for its figures.
fn percent_of(days: F64, scale: F64) -> F64 { days / scale * 70.0 }
