// The fleet's figures for a year, and how they've moved since the baseline.
import ../rules/design { Fault, Tier }
import ../rules/outcome { Year }
import ../wording
import ../workspace
import ./difference { SinceBaseline, Unit }

pub view Totals() {
  (now, before) = (workspace.analysis, workspace.baseline_analysis)
  stranded = now.stranded()

  <section class="totals" aria-label="Fleet totals">
    if workspace.is_unreadable {
      <p class="alert warning">
        "The design that this browser saved couldn’t be read, so this is the example."
      </p>
    }
    <dl>
      <Total
        label="Days without cooling"
        unit={:days}
        now={now.days_without_cooling()}
        before={before.days_without_cooling()}
      >
        <dd class="note">
          "a year, over {workspace.design.fleet.units.with_noun("refrigerator", "refrigerators")}"
        </dd>
        <dd class="note parts">
          "{wording.figure(now.waiting_days())} of them waiting for spares"
        </dd>
      </Total>
      <Total label="Yearly cost" unit={:dollars} now={now.dollars()} before={before.dollars()}>
        <dd class="note parts">
          <span>"{wording.dollars(now.year.repair_dollars)} repairs "</span>
          <span>"+ {wording.dollars(now.waiting_dollars())} waiting "</span>
          <span>"+ {wording.dollars(now.holding_dollars())} holding"</span>
        </dd>
      </Total>
      <Total
        label="Spares on shelves"
        unit={:dollars}
        now={now.stock_dollars()}
        before={before.stock_dollars()}
      >
        <dd class="note">"in all the sites’ kits"</dd>
      </Total>
      <Shares year={now.year}/>
    </dl>
    if not stranded.is_empty() {
      <p class="alert danger" role="status">
        "No site can repair {named(stranded)}, so the days, cost and spares above are incomplete."
      </p>
    }
  </section>
}

fn named(faults: [Fault]) -> Text {
  if faults.size > 4 { return "{faults.size} of the faults" }
  wording.fault_names(faults)
}

view Total(label: Str, unit: Unit, now: F64, before: F64, children: view()) {
  <div class="tile">
    <dt>{label}</dt>
    <dd class="amount">
      <b>"{unit.text(now)} "</b>
      if workspace.is_changed { <SinceBaseline now={now} before={before} unit={unit}/> }
    </dd>
    children()
  </div>
}

view Shares(year: Year) {
  <div class="tile">
    <dt>"Repairs a year, by site"</dt>
    <dd class="bar" aria-hidden="true">
      for tier in Tier.all {
        share = if year.failures == 0.0 {
          0.0
        } else {
          year.repairs_by_tier[Int(tier)] / year.failures
        }
        <i data-tier={tier} style.width="{share * 100.0}%"></i>
      }
    </dd>
    <dd class="note by-site">
      for tier in Tier.all {
        <span data-tier={tier}>
          <b>{wording.figure(year.repairs_by_tier[Int(tier)])}</b>" {tier.name} "
        </span>
      }
    </dd>
  </div>
}
