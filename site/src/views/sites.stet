// The tools, distances and costs of each site, and the size of the fleet.
import ../rules/assembly { tool_list }
import ../rules/design { Fleet, Site, Tier }
import ../workspace
import ./figures { FigureField }
import ./tier_heading { TierHeading }

pub view Sites() {
  // A tool that nothing needs would otherwise vanish as its last tick is taken off.
  var first_tools = workspace.design.tools()
  live tools = tool_list(@first_tools + workspace.design.tools())

  <div class="sites">
    for tier in Tier.all {
      <SiteCard tier={tier} site={workspace.design.site(tier)} tools={@tools}/>
    }
  </div>
  <FleetCard fleet={workspace.design.fleet}/>
}

view SiteCard(tier: Tier, site: Site, tools: [Text]) {
  fn change(make_change: fn(edit Site)) {
    workspace.change(design => make_change(edit design.site(tier)))
  }

  <section class="panel" role="group" aria-label={tier.label}>
    <header><TierHeading tier={tier}>{summary(tier)}</TierHeading></header>
    <div class="fields">
      <FigureField
        figure={:travel_cost}
        value={site.travel_cost}
        on.change={change(it => it.travel_cost = value)}
      />
      <FigureField
        figure={:travel_days}
        value={site.travel_days}
        on.change={change(it => it.travel_days = value)}
      />
      <FigureField
        figure={:hourly_rate}
        value={site.hourly_rate}
        on.change={change(it => it.hourly_rate = value)}
      />
      <FigureField
        figure={:restock_months}
        value={site.restock_months}
        on.change={change(it => it.restock_months = value)}
      />
      <FigureField
        figure={:rush_days}
        value={site.rush_days}
        on.change={change(it => it.rush_days = value)}
      />
      <FigureField figure={:sites} value={site.count} on.change={change(it => it.count = value)}/>
    </div>
    <fieldset class="tools">
      <legend>"Tools on hand"</legend>
      for tool in tools {
        <label>
          <input
            type="checkbox"
            checked={site.tools.has(tool)}
            on.change={change(it => it.equip(tool, checked))}
          />
          {tool}
        </label>
      }
      if tools.is_empty() { <small>"Nothing needs a tool yet."</small> }
    </fieldset>
  </section>
}

table summary(tier: Tier) -> Str {
  :clinic   => "Staff mend it where it stands"
  :workshop => "A round trip for each repair"
  :factory  => "Shipped out and back"
}

view FleetCard(fleet: Fleet) {
  fn change(make_change: fn(edit Fleet)) {
    workspace.change(design => make_change(edit design.fleet))
  }

  <section class="panel">
    <h2>"The fleet"</h2>
    <div class="fields">
      <FigureField
        figure={:units}
        hint="Sites of one kind share them evenly."
        value={fleet.units}
        on.change={change(it => it.units = value)}
      />
      <FigureField
        figure={:downtime_cost}
        hint="Spoiled vaccine and missed sessions."
        value={fleet.downtime_cost}
        on.change={change(it => it.downtime_cost = value)}
      />
      <FigureField
        figure={:confidence}
        hint="The chance that an automatic pack lasts."
        value={fleet.confidence}
        on.change={change(it => it.confidence = value)}
      />
      <FigureField
        figure={:holding}
        hint="A year’s cost of the spares on shelves."
        value={fleet.holding_percent}
        on.change={change(it => it.holding_percent = value)}
      />
    </div>
  </section>
}
