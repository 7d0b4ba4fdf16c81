// The spares to pack for each kind of site, beside what the baseline would pack.
import fields
import icons { Icon }
import extra/data_table
import ../exchange
import ../rules/kit { Kit }
import ../wording
import ../workspace
import ./difference { SinceBaseline }
import ./tier_heading { TierHeading }

pub view Kits() {
  <div class="intro">
    <p>
      "Each site stocks spares for the faults that it repairs most cheaply. Each quantity is at least "
      "{workspace.design.fleet.confidence}% likely to last until the next delivery, and is never less than one."
    </p>
    <button class="small primary" on.click={exchange.save_packing_list()}>
      <Icon name={icons.download}/>"Packing list"
    </button>
  </div>
  for kit in workspace.analysis.kits {
    <KitCard kit={kit} before={workspace.baseline_analysis.kits[Int(kit.tier)]}/>
  }
}

data Line { id: Int, name: Text, faults: Text, used: F64, quantity: Int, was: Int, cents: Int }
Line is fields.Fields

// A spare that only the baseline needs stays on the list, with a quantity of 0.
fn lines_of(kit: Kit, before: Kit) -> List<Line> {
  var lines = kit.spares.map(spare => Line {
    id: spare.item_id,
    name: workspace.design.assembly.label_of(spare.item_id),
    faults: spare.faults.join(", "),
    used: spare.used_a_year,
    quantity: spare.quantity,
    was: before.quantity_of(spare.item_id),
    cents: spare.cents_each,
  })

  for spare in before.spares {
    if kit.quantity_of(spare.item_id) > 0 { continue }
    lines.push(Line {
      id: spare.item_id,
      name: workspace.baseline.assembly.label_of(spare.item_id),
      faults: "No repair here uses it now",
      used: 0.0,
      quantity: 0,
      was: spare.quantity,
      cents: spare.cents_each,
    })
  }

  lines
}

const columns = [
  data_table.column("name", "Spare", width: 250, cell_class: "wrap"),
  data_table.column("quantity", "Pack", width: 80),
  data_table.column("cents", "Price each", width: 130),
  data_table.column("used", "Fleet uses a year", width: 160),
  data_table.column("faults", "For", sortable: false, cell_class: "wrap"),
]

view KitCard(kit: Kit, before: Kit) {
  live lines = lines_of(kit, before)
  live table = data_table.table(@lines, line => "{line.id}", columns, is_paged: false)
  live months = workspace.design.site(kit.tier).restock_months

  <section class="panel kit" data-tier={kit.tier}>
    <header>
      <TierHeading tier={kit.tier}>
        "{kit.site_count.with_noun("kit", "kits")}, to last {@months.with_noun("month", "months")}"
      </TierHeading>
      <p class="worth">
        if kit.dollars() != before.dollars() {
          <SinceBaseline now={kit.dollars()} before={before.dollars()} unit={:dollars}/>
        }
        <b>" {wording.dollars(kit.dollars())} "</b>
        <small>"a kit"</small>
      </p>
    </header>
    <data_table.Table
      table={@table}
      label="{kit.tier.label} kit"
      class="in-pane"
      empty="Nothing is repaired here, so there’s nothing to stock."
    >
      view cell(line, field) { <Cell line={line} field={field}/> }
    </data_table.Table>
  </section>
}

view Cell(line: Line, field: Str) {
  match field {
    "name" => <SpareName line={line}/>
    "quantity" => <b>"{line.quantity}"</b>
    "cents" => "{wording.cents(line.cents)}"
    "used" => "{wording.figure(line.used)}"
    else => <span class="muted">{line.faults}</span>
  }
}

view SpareName(line: Line) {
  if line.quantity == 0 { <del>{line.name}</del> } else { <b>{line.name}</b> }
  " "
  if line.was == 0 {
    <span class="badge primary">"new"</span>
  } else if line.was != line.quantity {
    <span class="badge">"was {line.was}"</span>
  }
}
