// The refrigerator drawn as boxes within boxes, showing how far in a repair goes.
import icons { Icon }
import ../rules/assembly { Assembly }
import ../rules/design { Fault }
import ../rules/search { Action }

// A few hundred nested views overflow the browser's stack, so deeper items are drawn side by side.
const deepest_box = 20

// `plan` is empty if there's no repair, and then everything is left shut.
pub view Cutaway(assembly: Assembly, fault: Fault, plan: [Action]) {
  <figure class="cutaway" aria-label="Cutaway of the repair">
    <div class="lid"></div>
    <Piece assembly={assembly} fault={fault} plan={plan} row={0}/>
    <div class="feet"></div>
    <figcaption>
      <span class="broken"><Icon name={icons.zap}/>"Broken"</span>
      <span><i data-action="open"></i>"Opened"</span>
      <span><i data-action="replace"></i>"Replaced"</span>
      <span><Icon name={icons.lock}/>"Sealed"</span>
    </figcaption>
  </figure>
}

view Piece(assembly: Assembly, fault: Fault, plan: [Action], row: Size) {
  item = assembly.items.get(row) else return
  is_broken = fault.breaks.has(item.id)

  <div class="piece" data-kind={item.kind} data-action={plan.get(row) else Action.leave}>
    <div class="tag" class.broken={is_broken}>
      if is_broken { <Icon name={icons.zap} aria-label="Broken"/> }
      if item.kind == :sealed_module { <Icon name={icons.lock} aria-label="Sealed"/> }
      {item.name}
    </div>
    for inner in drawn_inside(assembly, row) {
      <Piece assembly={assembly} fault={fault} plan={plan} row={inner}/>
    }
  </div>
}

fn drawn_inside(assembly: Assembly, row: Size) -> List<Size> {
  level = assembly.items[row].level
  if level < deepest_box { return assembly.children_of(row) }
  if level > deepest_box { return [] }
  List.filled_by(assembly.end_of(row) - row - 1, at => row + 1 + at)
}
