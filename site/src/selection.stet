// What the person is looking at. A choice can outlive what it names, as after a delete or an undo,
// so views read the live values, which fall back to something that exists.
import ./rules/design { Tier }
import ./workspace

var chosen_item: Int? = none
var chosen_fault: Int? = none
var chosen_tier: Tier? = none

pub live row: Size =
  workspace.design.assembly.items.find_where(each => each.id == @chosen_item) else 0

pub live item = workspace.design.assembly.items[@row]

// The module that a new item goes into.
pub live holder = if @item.kind == :part {
  workspace.design.assembly.items[workspace.design.assembly.parents[@row]]
} else {
  @item
}

pub live outcome = workspace.analysis.outcomes.first_where(each => each.fault.id == @chosen_fault)
  else workspace.analysis.outcomes.first()

// Until a site is chosen, the view follows the fault to whichever is cheapest.
pub live tier: Tier = @chosen_tier else @outcome?.best_tier() else :clinic
pub live repair = @outcome?.at(@tier)

pub fn show_item(id: Int) { @chosen_item = id }

pub fn show_fault(id: Int, at: Tier? = none) { (@chosen_fault, @chosen_tier) = (id, at) }
