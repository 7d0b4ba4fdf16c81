// The assembly as a tree whose rows can be dragged.
import icons { Icon }
import extra/tree_view
import extra/tree_view/movable
import extra/viewers/trees
import ../rules/assembly { Assembly, Kind }
import ../rules/edits
import ../selection
import ../wording
import ../workspace
import ./item_card { ItemCard }
import ./item_form { ItemForm }

pub view Outline() {
  var adding: Kind? = none
  live content = tree_of(workspace.design.assembly)
  live tree = tree_view.tree(
    @content,
    selected: "{selection.item.id}",
    selects_branches: true,
    on.select: selection.show_item(id_from(value)),
  )

  <aside class="outline" aria-label="Assembly outline" tabindex="-1">
    <header>
      <h2>"Assembly"</h2>
      <button class="small" aria-label="Add part" on.click={@adding = :part}>
        <Icon name={icons.plus}/>"Part"
      </button>
      <button class="small" aria-label="Add module" on.click={@adding = :module}>
        <Icon name={icons.plus}/>"Module"
      </button>
      <p>"Drag a part into another module to regroup it."</p>
    </header>
    <movable.Movable tree={@tree} label="Assembly" class="rows" on.move={regroup(value)}>
      view text(row) { <RowText id={id_from(row.id)}/> }
    </movable.Movable>
    <ItemCard key={selection.item.id} item={selection.item} row={selection.row}/>
    if @adding is some(kind) {
      <ItemForm key={kind} existing={none} kind={kind} on.close={@adding = none}/>
    }
  </aside>
}

fn tree_of(assembly: Assembly) -> trees.Tree {
  trees.from_records(
    assembly.items,
    item => trees.Item {
      id: "{item.id}",
      label: item.name,
      is_branch: item.kind != :part,
      starts_open: true,
    },
    item => assembly.parent_of(item.id).map(parent => "{parent.id}"),
  )
}

fn id_from(row_id: Str) -> Int { row_id.to_int() else panic("a row's id is its item's") }

// A row that's dropped outside the whole unit goes just inside it.
fn regroup(move: movable.Move) {
  id = id_from(move.id)
  into = move.parent.map(parent => id_from(parent)) else workspace.design.assembly.items[0].id
  workspace.change(
    design => edits.move_item(edit design, id, into, before: move.before.map(next => id_from(next)))
  )
  selection.show_item(id)
}

view RowText(id: Int) {
  assembly = workspace.design.assembly
  row = assembly.row_of(id) else return
  item = assembly.items[row]

  <span class="item-row" data-kind={item.kind}>
    <Icon name={icon_for(item.kind)}/>
    <span class="name">"{item.name} "</span>
    if item.kind == :sealed_module { <span class="badge">"sealed "</span> }
    if item.used_up_by_opening {
      <span class="badge warning" data-tip="Replaced whenever its module is opened">
        "single use "
      </span>
    }
    <small class="price">{wording.cents(assembly.spare_prices[row].units)}</small>
  </span>
}

fn icon_for(kind: Kind) -> icons.Drawing {
  match kind {
    :part => icons.bolt
    :module => icons.box
    :sealed_module => icons.lock
  }
}
