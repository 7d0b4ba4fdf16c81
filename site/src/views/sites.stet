// The tools, distances and costs of each site, and the size of the fleet.
import ../rules/assembly { tool_list }
import ../rules/design { Fleet, Site, Tier }
import ../workspace
import ./field { Field }
import ./tier_heading { TierHeading }

pub view Sites() {
  // A tool that nothing needs would otherwise vanish as its last tick is taken off.
  var first_tools = workspace.design.tools()
  live tools = tool_list(@first_tools + workspace.design.tools())

  <div class="sites">
    for tier in Tier.all {
      <SiteCard tier={tier} site={workspace.design.site(tier)} tools={@tools}/>
    }
  </div>
  <FleetCard fleet={workspace.design.fleet}/>
}

view SiteCard(tier: Tier, site: Site, tools: [Text]) {
  fn change(make_change: fn(edit Site)) {
    workspace.change(design => make_change(edit design.site(tier)))
  }

  <section class="panel" role="group" aria-label={tier.label}>
    <header><TierHeading tier={tier}>{summary(tier)}</TierHeading></header>
    <div class="fields">
      <Field label="Travel cost" unit="$">
        <input
          inputmode="decimal"
          value={site.travel_cost}
          on.change={change(it => it.travel_cost = value)}
        />
      </Field>
      <Field label="Travel and wait" unit="days">
        <input
          inputmode="decimal"
          value={site.travel_days}
          on.change={change(it => it.travel_days = value)}
        />
      </Field>
      <Field label="Labor" unit="$/hour">
        <input
          inputmode="decimal"
          value={site.hourly_rate}
          on.change={change(it => it.hourly_rate = value)}
        />
      </Field>
      <Field label="Restocked every" unit="months">
        <input
          inputmode="numeric"
          value={site.restock_months}
          on.change={change(it => it.restock_months = value)}
        />
      </Field>
      <Field label="A rush order takes" unit="days">
        <input
          inputmode="decimal"
          value={site.rush_days}
          on.change={change(it => it.rush_days = value)}
        />
      </Field>
      <Field label="How many" unit="sites">
        <input inputmode="numeric" value={site.count} on.change={change(it => it.count = value)}/>
      </Field>
    </div>
    <fieldset class="tools">
      <legend>"Tools on hand"</legend>
      for tool in tools {
        <label>
          <input
            type="checkbox"
            checked={site.tools.has(tool)}
            on.change={change(it => it.equip(tool, checked))}
          />
          {tool}
        </label>
      }
      if tools.is_empty() { <small>"Nothing needs a tool yet."</small> }
    </fieldset>
  </section>
}

table summary(tier: Tier) -> Str {
  :clinic   => "Staff mend it where it stands"
  :workshop => "A round trip for each repair"
  :factory  => "Shipped out and back"
}

view FleetCard(fleet: Fleet) {
  fn change(make_change: fn(edit Fleet)) {
    workspace.change(design => make_change(edit design.fleet))
  }

  <section class="panel">
    <h2>"The fleet"</h2>
    <div class="fields">
      <Field label="Refrigerators" unit="units" hint="Sites of one kind share them evenly.">
        <input inputmode="numeric" value={fleet.units} on.change={change(it => it.units = value)}/>
      </Field>
      <Field label="A day without cooling" unit="$" hint="Spoiled vaccine and missed sessions.">
        <input
          inputmode="decimal"
          value={fleet.downtime_cost}
          on.change={change(it => it.downtime_cost = value)}
        />
      </Field>
      <Field label="Stock confidence" unit="%" hint="The chance that an automatic pack lasts.">
        <input
          inputmode="numeric"
          value={fleet.confidence}
          on.change={change(it => it.confidence = value)}
        />
      </Field>
      <Field label="Holding cost" unit="%" hint="A year’s cost of the spares on shelves.">
        <input
          inputmode="numeric"
          value={fleet.holding_percent}
          on.change={change(it => it.holding_percent = value)}
        />
      </Field>
    </div>
  </section>
}
