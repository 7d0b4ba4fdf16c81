// One fault at one site: the steps of its repair, and the bill.
import icons { Icon }
import ../rules/design { Fault, Tier }
import ../rules/obstacles
import ../rules/outcome { Outcome }
import ../rules/repair { Bill, Job, Repair, Step }
import ../selection
import ../wording
import ../workspace
import ./cutaway { Cutaway }
import ./fault_form { FaultForm }

pub view JobSheet(outcome: Outcome) {
  var is_editing = false

  <article class="job-sheet" id="job-sheet" aria-label="Job sheet">
    <header>
      <hgroup>
        <h2>{outcome.fault.name}</h2>
        <p class="verdict">{verdict(outcome)}</p>
      </hgroup>
      <button class="small" aria-label="Edit fault" on.click={@is_editing = true}>
        <Icon name={icons.pencil}/>"Edit"
      </button>
    </header>
    <div class="site-choice" role="group" aria-label="Site">
      for tier in Tier.all { <SiteButton outcome={outcome} tier={tier}/> }
    </div>
    <Cutaway
      assembly={workspace.design.assembly}
      fault={outcome.fault}
      plan={selection.repair?.plan else []}
    />
    if selection.repair is some(repair) {
      <Steps fault={outcome.fault} repair={repair}/>
      <Breakdown bill={repair.bill()}/>
    } else {
      <Obstacles fault={outcome.fault}/>
    }
  </article>
  if @is_editing {
    <FaultForm key={outcome.fault.id} existing={copy outcome.fault} on.close={@is_editing = false}/>
  }
}

fn verdict(outcome: Outcome) -> Text {
  (tier, repair) = outcome.best() else return "No site can repair this."
  effect = if outcome.fault.stops_cooling {
    "after {wording.duration(repair.days_without_cooling)} without cooling"
  } else {
    "and the cooling stays on"
  }

  "Cheapest at the {tier.label.lower_ascii()}, {effect}."
}

view SiteButton(outcome: Outcome, tier: Tier) {
  <button
    class="plain"
    class.best={outcome.best_tier() == tier}
    aria-pressed={selection.tier == tier}
    on.click={selection.show_fault(outcome.fault.id, at: tier)}
  >
    <small>"{tier.short_label} "</small>
    <b>
      if outcome.at(tier) is some(repair) {
        {wording.rounded_cents(repair.cost())}
      } else {
        "Can’t"
      }
    </b>
  </button>
}

view Obstacles(fault: Fault) {
  live found = obstacles.to_any_repair(Job(workspace.design, fault, selection.tier))

  <div class="obstacles">
    <h3>"Unrepairable at the {selection.tier.label.lower_ascii()}"</h3>
    <ul>
      for at, obstacle in @found key at { <li>{wording.obstacle(obstacle)}</li> }
    </ul>
  </div>
}

view Steps(fault: Fault, repair: Repair) {
  live days = workspace.design.site(selection.tier).travel_days

  <ol class="steps">
    <li>
      <Icon name={icons.truck}/>
      <div>"Travel and wait " <small>{wording.duration(F64(@days.units) / 100.0)}</small></div>
      <div>{wording.cents(repair.journey.total())}</div>
    </li>
    for step in repair.steps key step.row { <StepLine fault={fault} step={step}/> }
  </ol>
}

view StepLine(fault: Fault, step: Step) {
  item = workspace.design.assembly.items[step.row]
  is_opening = step.action == :open
  work = if is_opening { item.opening } else { item.swapping }

  <li data-action={step.action}>
    <Icon name={if is_opening { icons.package_open } else { icons.refresh_cw }}/>
    <div>
      if is_opening { "Open " } else { "Replace " }
      <b>"{workspace.design.assembly.label_of(item.id)} "</b>
      <small>{wording.effort(work)}</small>
      if not is_opening and not fault.breaks.has(item.id) {
        <small class="why">{why_replaced(fault, step.row)}</small>
      }
    </div>
    <div>{wording.cents(step.bill.total())}</div>
  </li>
}

// Says why a repair replaces an item that the fault doesn't break.
fn why_replaced(fault: Fault, row: Size) -> Text {
  assembly = workspace.design.assembly
  if assembly.items[row].used_up_by_opening {
    return "Opening {assembly.label_of(assembly.items[assembly.parents[row]].id)} uses it up."
  }

  job = Job(workspace.design, fault, selection.tier)
  obstacles.to_working_inside(job, row).map(wording.obstacle)
    else "That’s cheaper than working inside it."
}

table Charge | label: Str {
  parts      | "Parts"
  labor      | "Labor"
  travel     | "Travel"
  downtime   | "Downtime"
}

fn Charge.cents_in(self, bill: Bill) -> Int {
  match self {
    :parts => bill.parts
    :labor => bill.labor
    :travel => bill.travel
    :downtime => bill.downtime
  }
}

view Breakdown(bill: Bill) {
  <footer>
    <p class="total"><span>"Total "</span> <span>{wording.cents(bill.total())}</span></p>
    <div class="shares" aria-hidden="true">
      for charge in Charge.all {
        <i data-charge={charge} style.flex-grow={charge.cents_in(bill)}></i>
      }
    </div>
    <dl class="charges">
      for charge in Charge.all {
        <div>
          <dt><i data-charge={charge}></i>{charge.label}</dt>
          <dd>{wording.cents(charge.cents_in(bill))}</dd>
        </div>
      }
    </dl>
  </footer>
}
