// Single changes that might help a design, and what each one would do.
import ./analysis { Analysis }
import ./assembly { Assembly, Item }
import ./design { Design, Tier }
import ./edits
import ./reach { Shift }
import ./units { Id, Pack }

pub type Idea =
  | move_out(item: Item, from: Item, to: Item)
  | unseal(item: Item)
  | equip(tier: Tier, tool: Text)
  | set_pack(tier: Tier, id: Id, pack: Pack?)

pub fn ideas_for(design: Design, analysis: Analysis) -> List<Idea> {
  assembly = design.assembly
  var ideas = List<Idea>()
  for item in assembly.items {
    if item.kind == :sealed_module { ideas.push(:unseal(item)) }
    from = assembly.parent_of(item.id) else continue
    if assembly.parent_of(from.id) is some(to) { ideas.push(:move_out(item, from, to)) }
  }

  for tool in assembly.tools() {
    for tier in Tier.all {
      if not design.site(tier).tools.has(tool) { ideas.push(:equip(tier, tool)) }
    }
  }

  for kit in analysis.kits {
    for spare in kit.spares {
      for pack in packs_near(spare.quantity) {
        ideas.push(:set_pack(kit.tier, spare.item_id, pack))
      }
    }

    for id, _ in design.site(kit.tier).packs { ideas.push(:set_pack(kit.tier, id, none)) }
  }

  ideas
}

// One more, one fewer and none. An automatic pack can be larger than any that can be set.
fn packs_near(quantity: Int) -> List<Pack> {
  require quantity >= 1
  claim every pack: Pack {
    result.has(pack) == (pack == quantity + 1 or pack == quantity - 1 or pack == 0)
  }

  claim result.all_distinct(pack => pack)

  var packs = List<Pack>()
  if Pack.of(quantity + 1) is some(more) { packs.push(more) }
  if quantity > 1 and Pack.of(quantity - 1) is some(fewer) { packs.push(fewer) }
  packs + [0]
}

pub fn Idea.apply(self, edit design: Design) {
  match self {
    :move_out(item, _, to) => edits.move_item(edit design, item.id, to.id)
    :unseal(item) => edits.update_item(edit design, Item { ..item, kind: :module })
    :equip(tier, tool) => design.site(tier).equip(tool, true)
    :set_pack(tier, id, pack) => edits.set_pack(edit design, tier, id, pack)
  }
}

fn Idea.title(self, assembly: Assembly) -> Text {
  match self {
    :move_out(item, from, _) =>
      "Move {assembly.label_of(item.id)} out of {assembly.label_of(from.id)}"
    :unseal(item) => "Unseal {assembly.label_of(item.id)}"
    :equip(tier, tool) => "Add {tool} to the {tier.name}’s tools"
    :set_pack(tier, id, none) => "Clear the {tier.name}’s pack of {assembly.label_of(id)}"
    :set_pack(tier, id, some(0)) => "Stock no {assembly.label_of(id)} at the {tier.name}"
    :set_pack(tier, id, some(pack)) =>
      "Pack {pack.with_commas()} of {assembly.label_of(id)} at the {tier.name}"
  }
}

// How an idea would move the totals. `rescued` counts the faults that would gain their first
// repair, and `stranded` those that would lose their last. `shift` is for the item that would move.
pub data Trial {
  idea: Idea,
  title: Text,
  days: F64,
  dollars: F64,
  stock_dollars: F64,
  rescued: Int,
  stranded: Int,
  shift: Shift,
}

// Returns none for a move that a fixed price rules out.
pub fn Trial.of(idea: Idea, design: Design, before: Analysis) -> Trial? {
  var changed = copy design
  idea.apply(edit changed) catch refusal {
    if refusal is :price_too_low(_) | :price_too_high(_) { return none }
    panic("the idea came from this design")
  }

  after = if idea is :set_pack(tier, id, some(_)) {
    before.repacked(changed, tier, id)
  } else {
    Analysis.of(changed)
  }

  (was_stranded, is_stranded) = (before.stranded(), after.stranded())
  Trial {
    idea,
    title: idea.title(design.assembly),
    days: after.days_without_cooling() - before.days_without_cooling(),
    dollars: after.dollars() - before.dollars(),
    stock_dollars: after.stock_dollars() - before.stock_dollars(),
    rescued: was_stranded.count(fault => not is_stranded.has(fault)),
    stranded: is_stranded.count(fault => not was_stranded.has(fault)),
    shift: if idea is :move_out(item, _, _) {
      Shift.of(design, changed, item.id)
    } else {
      Shift {}
    },
  }
}

// Keeps the trials that strand no fault, and that rescue one or save over 1% of the days or of the
// cost. The best come first.
pub fn shortlist(trials: [Trial], before: Analysis) -> List<Trial> {
  var kept = trials.filter(trial => trial.stranded == 0 and trial.helps(before))
  kept.sort_with((first, second) => first.beats(second))
  kept
}

fn Trial.helps(self, before: Analysis) -> Bool {
  @rescued > 0
    or -@days > before.days_without_cooling() / 100.0
    or -@dollars > before.dollars() / 100.0
}

fn Trial.beats(self, other: Trial) -> Bool {
  if @rescued != other.rescued { return @rescued > other.rescued }

  // Sums that are equal can differ in their last bits, so costs are compared to the cent.
  (cents, other_cents) = ((@dollars * 100.0).round(), (other.dollars * 100.0).round())
  if cents != other_cents { cents < other_cents } else { @days < other.days }
}
