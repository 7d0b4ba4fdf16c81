// The spares to pack for each kind of site, beside what the baseline would pack.
import icons { Icon }
import extra/data_table
import ../exchange
import ../rules/design { Tier }
import ../rules/kit { Kit }
import ../rules/kit_lines { Line, lines_of }
import ../wording
import ../workspace
import ./difference { SinceBaseline }
import ./pack_fields { PackField, PackForm }
import ./tier_heading { TierHeading }

pub view Kits() {
  <div class="intro">
    <p>
      "Each site stocks spares for the faults that it repairs most cheaply. An automatic pack is at least "
      "{workspace.design.fleet.confidence}% likely to last until the next delivery, and is never less than one. "
      "To overrule that, set a whole number up to 1,000,000. With 0, the site never replaces that item."
    </p>
    <button class="small primary" on.click={exchange.save_packing_list()}>
      <Icon name={icons.download}/>"Packing list"
    </button>
  </div>
  for kit in workspace.analysis.kits {
    <KitCard kit={kit} before={workspace.baseline_analysis.kits[Int(kit.tier)]}/>
  }
}

const columns = [
  data_table.column("name", "Spare", width: 160, cell_class: "wrap"),
  data_table.column("quantity", "Pack", width: 85),
  data_table.column("pack", "Set to", width: 130),
  data_table.column("cents", "Price each", width: 120),
  data_table.column("used", "Fleet uses a year", width: 110),
  data_table.column("empty", "Shelf empty a year", width: 120),
  data_table.column("state", "For", sortable: false, cell_class: "wrap"),
]

view KitCard(kit: Kit, before: Kit) {
  var is_setting = false
  live lines = lines_of(workspace.design, kit, workspace.baseline.assembly, before)
  live table = data_table.table(@lines, line => "{line.id}", columns, is_paged: false)
  live months = workspace.design.site(kit.tier).restock_months

  <section class="panel kit" data-tier={kit.tier}>
    <header>
      <TierHeading tier={kit.tier}>
        "{kit.site_count.with_noun("kit", "kits")}, to last {@months.with_noun("month", "months")}"
      </TierHeading>
      <p class="worth">
        if kit.dollars() != before.dollars() {
          <SinceBaseline now={kit.dollars()} before={before.dollars()} unit={:dollars}/>
        }
        <b>" {wording.dollars(kit.dollars())} "</b>
        <small>"a kit"</small>
      </p>
    </header>
    <data_table.Table
      table={@table}
      label="{kit.tier.label} kit"
      class="in-pane"
      empty="Nothing is repaired here, so there’s nothing to stock."
    >
      view cell(line, field) { <Cell tier={kit.tier} line={line} field={field}/> }
    </data_table.Table>
    <footer>
      <button
        class="small"
        aria-label="Set another pack at the {kit.tier.name}"
        on.click={@is_setting = true}
      >
        <Icon name={icons.plus}/>"Set another pack"
      </button>
    </footer>
  </section>
  if @is_setting {
    <PackForm tier={kit.tier} on.close={@is_setting = false}/>
  }
}

view Cell(tier: Tier, line: Line, field: Str) {
  match field {
    "name" => <SpareName line={line}/>
    "quantity" => <b>"{line.quantity}"</b>
    "pack" => if line.state is not :removed { <PackField tier={tier} line={line}/> }
    "cents" => "{wording.cents(line.cents)}"
    "used" => "{wording.figure(line.used)}"
    "empty" => "{wording.figure(line.empty)}"
    else => <span class="muted">{line.state.words()}</span>
  }
}

view SpareName(line: Line) {
  if line.quantity == 0 { <del>{line.name}</del> } else { <b>{line.name}</b> }
  " "
  if line.pack is not none { <span class="badge warning">"set"</span> " " }
  if line.was == 0 and line.quantity > 0 {
    <span class="badge primary">"new"</span>
  } else if line.was != line.quantity {
    <span class="badge">"was {line.was}"</span>
  }
}
