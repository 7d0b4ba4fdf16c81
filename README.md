# Which Spares to Stock

A page for the service engineer of a vaccine refrigerator. For each fault, it finds whether a part,
a module or the whole unit is the cheapest thing to replace at a clinic, a district workshop and the
factory. From that it works out each site's spares kit, and the fleet's days without cooling.

It runs in the browser with no server, and is written in Stet, whose pages are experimental.

    stet run --watch    # serves the page, and needs Node 22.15 or later
    stet test           # the page's tests need Chromium
    stet prove

## Using it

The page opens on an example with made-up figures. Try dragging its Fan into the Cabinet: the clinic
can now reach it, and the fleet gains 105 days of cooling a year.

- **Assembly** is the outline. Add, edit, seal and regroup its items. To move one without dragging,
  use its "Inside" list. A part that's ticked "Replace whenever its module is opened" is marked
  "single use".
- **Repairs** has each fault's remedy at each site. Choose one to see a cutaway, the steps and the
  bill, or what makes it unrepairable there. The cutaway draws items that are more than 20 levels
  deep side by side.
- **Spares** has each site's kit, how often each shelf is found empty, and a packing list to
  download. Type in "Set to" to set a pack, and empty it to clear one. "Set another pack" is for an
  item that isn't listed. A spare that has left the kit since the baseline is struck out, with its
  present name and price. If it has left the design too, it keeps the baseline's and has no "Set
  to".
- **Compare** shows what you've changed since the baseline, and what that did to each fault.
- **Ideas** tries single changes for you, and lists those that help most.
- **Sites** has the tools, travel, labor and rush orders of each site, the size of the fleet, and
  the cost of holding stock.

A fault reaches an item if it lists that item or any module that holds it, so a move can protect a
part or expose it. After a move, or an Undo or a Redo of one, a notice names each fault that has
stopped or begun reaching the moved item. Ideas says the same beside each move, and so does Compare,
against the baseline.

Items of one name are told apart by their modules, as in "Pin #2 in Left door", in the remedies and
their steps, the kits, Ideas, Compare and the lists to choose from. Compare labels an item as it is
now, unless it has been renamed or removed.

Each of the three totals, and its change since the baseline, is whole and on one line in any window
from 320 pixels wide. That's for figures up to $999,999,999. A longer one may be broken.

Your work is kept in the browser, and each change can be undone until you leave the page or another
tab changes the design. A tab that has missed another's change refuses its next step, and shows the
newer design. An open form warns if another tab changes its item or fault, but closes with no notice
if that tab removes it.

The File menu saves a design with its baseline, and opens both as one step that can be undone. A
file with no "baseline" opens as its own. A flaw in either, such as an unknown or repeated key,
refuses the whole file, and the page says where it is.

## The rules

These are **proved** for every design, whenever a calculation or an edit finishes. The proofs cover
the calculations and edits themselves. Reading a form or a file, showing the answers and writing the
packing list are only tested. Each heading names the files in site/src/rules/ that state its rules.

**Remedies** (repair_spec.stet, repair.stet, repair_proof.stet, outcome_spec.stet and assembly.stet)

- A repair never reaches inside a sealed module, and never needs a tool that the site lacks.
- A repair never replaces an item whose pack at that site is 0. No other pack affects which repairs
  are permitted, or which are cheapest.
- A repair renews everything that the fault breaks, by itself or with a module that holds it, and
  opens every cover on the way. It does no work inside a module that it replaces.
- A repair that opens a module replaces each ticked part directly in it exactly once, broken or not.
- Apart from those parts, a repair works only on what the fault breaks, and on the modules that hold
  that. A ticked part has no step of its own unless its own module is opened.
- A cover is charged once in a repair, however many broken parts are behind it. A bill's four
  charges add up to the repair's cost.
- Every listed fault gets one remedy at each site, or is marked unrepairable there. It's marked so
  only if no permitted repair exists.
- No permitted repair at that site costs less, counting parts, labor, travel and downtime, and the
  ticked parts that it uses up. Waiting for a spare that has run out isn't counted, and nor is
  holding stock. Each site is judged by its own tools and figures.
- A module's price is its housing plus its contents, unless its price includes them.
- A fault goes to the site where its bill is lowest, and to the nearer one in a tie.

**Days without cooling** (repair_spec.stet, outcome_spec.stet, waiting_spec.stet and analysis.stet)

- A repair's days are its site's "Travel and wait", plus the minutes of each step. There are none if
  the fault leaves the cooling on.
- The year's days and cost of repairs count each fault at the site that it goes to, as often as it
  happens in the fleet. No limit is proved on the rounding in those sums. The totals at the top of
  the page also add waiting and holding, and that's only tested.
- A repair waits for one rush order whenever any of its spares has run out. That loses no days if
  the fault leaves the cooling on. How often a spare runs out is only tested.
- A fault counts as missing from the totals just when no site can repair it and its rate is above 0.
- Two designs can be compared just when each fault that's missing from either one's totals is listed
  in both, and is unrepairable in both.

**Kits** (kit_spec.stet, kit_lines.stet and analysis.stet)

- A site's kit has every spare that's replaced by the repairs sent there, and no other. A fault
  whose rate is 0 doesn't count.
- Each spare is listed once, with its item's name and price, its yearly use, and a quantity of at
  least one. If its pack is set, that's the quantity. That an automatic one is enough is only tested.
- Every spare in a kit, and every item with a set pack, has a row under Spares. Each row, struck out
  or not, has its item's present label and price. Only that of an item that's no longer in the
  design has the baseline's, and says that it was removed. How a label tells items apart, which of
  the baseline's spares have rows, and which pack a row's field sets are only tested.

**Editing** (edits_spec.stet, edits.stet, reach.stet and design.stet)

- A move keeps every item, with its tick, and every fault. The item goes into the chosen module, and
  every other stays in its own.
- Each module that gains the item, at any depth, goes up by the item's price as a spare, and each
  that loses it goes down by as much, whether its price is fixed or not. No other price changes, so
  the whole unit, every part and every housing cost what they did.
- Any item but the whole unit can go into any module that's not itself or in it, unless a fixed
  price would go below $0 or above $1,000,000.
- The faults that are named for a moved item are just those that have stopped or begun reaching it.
  Finding which items have moved, and the wording, are only tested.
- Ungrouping removes only the module's housing, and its contents go into the module that held it,
  with their ticks. Every fault is kept, and one that broke the module breaks those contents
  instead. It's refused only for the whole unit, or for an empty module that a fault breaks. If the
  module had a fixed price, that's dropped, so those that held it can then cost more or less.
- Adding or editing an item changes nothing that was entered for another item, or for an existing
  fault. Deleting one removes just that item and what's in it, and keeps every fault that still
  breaks something.
- Any item but the whole unit can be deleted. Any can be edited, except to make the whole unit or a
  module with contents into a part.
- Moving, ungrouping, adding, editing and deleting each leave one outline. They change no site,
  except that an item's packs go when it does. An edit that's refused changes nothing.
- Any listed item's pack can be set or cleared, and that changes nothing else in the design.
- Saving or deleting a fault keeps every other fault, and changes no item or site.
- The id that's found for a new item or fault isn't used in the design or its baseline.

These are **checked as the page runs**: a design that's loaded has rows that form one outline, and
at every load and edit, each fault has its own id and breaks listed items, each pack is for a listed
item, and only parts are ticked.

These are **only tested**:

- The size of an automatic pack, what a kit is worth, and which faults are named beside a spare.
- How often a shelf is empty, the cost of waiting and of holding, and adding those to the totals.
- That raising a pack of 1 or more adds no days, and doesn't switch between repairs that cost the
  same. Raising one from 0 can change a remedy, and add days.
- That with no set packs, rush orders or holding cost, the figures are what they were before those.
- That with no ticks, the remedies, kits and totals are what they were before those. A test compares
  500 made-up designs with what the program gave then.
- What a refused field says that it allows, which the tests hold against what it takes.
- That a form keeps a refused figure, which name Enter takes, and what Save does with a name that's
  typed but not picked.
- That the totals are whole and on one line, at 16 widths from 320 to 1,920 pixels.
- The counts of repairs a year, a bill's split into its four charges, and that a tie opens a module.
- The order within a module after a move, which module a refusal names, and which module a new item
  goes into.
- The order of the faults after an edit, and editing the sites and the fleet.
- Which tools are listed, how a typed one is matched, and how items of one name are told apart.
- That a file gives back the same design and baseline, and that a flawed one is refused.
- The list of changes and the chart in Compare, the ideas, and the reasons given for a remedy.
- That nothing panics, as with the largest figures that can be typed, the highest id, or a design
  that's 300 levels deep.
- Saving, undo, which edit each control makes, and all that the page draws, which the tests read
  back in Chromium.

## Packs, empty shelves and holding

- Any item's **pack** at a kind of site can be set to a whole number from 0 to 1,000,000. One that
  isn't set is automatic: it's sized at the fleet's confidence.
- A pack that's refused, like a refused figure under Sites, changes nothing, and the page says what
  that field allows.
- A site never replaces an item whose pack there is 0. It may still open it, or replace a module that
  holds it. Where that leaves a fault unrepairable, the reason names the item as not stocked.
- A pack above 0 changes only the quantity, so raising one never changes a remedy or adds to the
  days. While no repair that's sent there uses the spare, the pack stays listed under its site, but
  nothing is stocked or put in the packing list.
- A pack stays with its item through moves and edits, and goes when the item is deleted or ungrouped.
- One site's calls for a spare between deliveries are Poisson, with the average that sizes its kit.
  The share that **find the shelf empty** is the expected calls beyond the pack, over that average.
- A repair waits for one **rush order**, of 0 to 1,000 days, if any of its spares is missing. They
  run out independently. The wait adds days without cooling at the fleet's cost for a day, unless
  the fault leaves the cooling on. Such a fault still uses up spares.
- **Holding** costs a whole percentage a year, from 0 to 100, of the spares on shelves.
- The days, and each fault's bar in Compare, include the waits. The yearly cost is repairs plus
  waiting plus holding. A bill has neither, and a fault goes where its bill is lowest.
- Ideas also tries one more, one fewer and none of each spare in a kit, and clearing each set pack.
  It lists no change twice. They're ordered by faults rescued, then cost saved, then days saved.
- Packs, rush orders and the holding cost are saved, undone and checked with the design, and Compare
  gives their old and new values. An older file or save has no set packs and both figures at 0, and
  so has the remedies, kits and totals that it had.

## Typing in a form

- **Enter** takes the tool or item that has just the typed name, whatever its capitals or outer
  spaces. That one is listed first, and the arrow keys choose another. Part of a name takes the
  first that has it.
- Of several with that name, Enter takes the first, counting only those that are spelled as typed if
  any is. It passes over one that's chosen already, so typing "Pin" twice takes two pins. If none is
  left, the list says "already chosen", and Enter adds nothing.
- If the text that's **left under "What it breaks"** is the name of just one item, whatever its
  capitals or outer spaces, Save adds that item, once. Any other text that isn't blank stays there
  and stops Save, and the form says to pick an item or clear it. So does a name that two items have,
  even in different capitals.
- A **figure** that an item's or a fault's form doesn't take stays as typed, whatever else is done
  in that form. Save is refused until it's corrected, and the form says what that field allows.

## Parts that opening a cover uses up

- A part can be **ticked** "Replace whenever its module is opened". A module can't, and a file that
  ticks one is refused. The example, older files and older saves have no ticks.
- A repair that opens the module directly holding a ticked part replaces that part exactly once,
  broken or not. Opening only a module further out doesn't, and nor does replacing its module whole.
- That's a step like any other, with the part's price, minutes and tools. It counts in which repair
  is cheapest, and in the bill, the days, the kits, the empty shelves, the totals and Ideas.
- So a site that lacks the tools for a ticked part, or whose pack of it is 0, can't open its module.
  It may still replace that module, or one that holds it. The reason names the part.
- If the fault doesn't break the part, its step says that opening the module uses it up, and the
  cutaway shows it as replaced but not broken. A tick doesn't change what a fault reaches.
- A tick stays with its part through moves and ungrouping, and applies to whichever module then
  holds it. Ticks are saved and undone with the design, and Compare says which part gained or lost
  one.
- With no part ticked, every remedy, kit and total is what it was before there were ticks.

## Rules and limits that the owner has settled

- Where opening a module costs the same as replacing it, it's opened.
- **Holding and waiting don't affect where a fault goes.** A cheap repair can put an expensive spare
  in every clinic, so they count in the totals, and a pack of 0 overrules it.
- Kits are sized for the average site, and the confidence is for each spare. So a busier site, or a
  kit as a whole, can fall short of it.
- A key that's left out of a file takes its default, so a missing "tools" or "price" means none or
  $0. A key that has no default, such as a name, has to be there.
- Saving in the browser has these limits. A browser that's killed can lose its last minute of edits.
  A pack, or a figure under Sites, isn't saved until its field is left or Enter is pressed. Unknown
  keys in the browser's own save are skipped. A save that can't be read is kept, but can't be
  downloaded.

## What the figures assume

The brief leaves these open, so they were decided here.

- A fault can break several items at once. A broken module has to be replaced, not just opened.
- A module's price is its housing plus its contents, so regrouping changes it. You can give a fixed
  price instead, which follows a move. Adding, editing, deleting or ungrouping another item leaves
  it alone. Compare gives the old and new fixed price of a module that gained or lost an item.
- Cooling is lost for the site's travel and wait, plus the minutes of work. A fault can be marked as
  leaving the cooling on. Each line of a bill is rounded to the cent.
- Failures come at random, and the sites of one kind share the fleet evenly. An automatic pack is
  enough to last until the next delivery at the chosen confidence, and always at least one.
- A fault that no site can repair has no cost or end, so the totals leave it out and say so. They
  and the kits' worth aren't compared with a baseline that leaves out different faults. A fault that
  neither can repair doesn't stop a comparison, whatever its rate is in each.
- A fault whose rate is 0 is still marked where it's unrepairable, but nothing is missing for it.
  Ideas doesn't count it as gaining or losing a repair.
- Deleting an item takes it out of its faults, and deletes any fault that then breaks nothing.
- Ungrouping removes just a module's housing. A fault that broke the module then breaks each item
  that was directly in it. If a fault breaks an empty module, ungrouping that is refused.
- Beside a move, Compare goes by each fault as it was in the baseline and as it is now. One that has
  been added or deleted since is named there only if the move makes a difference to it.
- The days beside a remedy, like its bill, are for a repair whose spares are on the shelf.
- A rush order can take hundredths of a day, as travel can. An empty design starts with the
  example's rush orders and holding cost, as it does with its other figures.
- A pack that's set to what it would be anyway stays put when the design changes. So Ideas counts
  setting that number and clearing the pack as two changes, and may list both.
- Ideas tries no pack above 1,000,000, and takes costs that agree to the cent as a tie.
- In a file, a site's "packs" is a list of pairs, each an item's id and its pack. A part's tick is
  its "used_up_by_opening".
- Compare names the tick of a part that was added with one. A deleted part is just "Removed".
- Ideas doesn't try ticking or unticking a part.

Ideas works the design out again for each change that it tries, though for a new pack it keeps the
remedies that don't use that spare. That's a moment for the example, and took about 15 seconds for
200 parts and 200 faults. With 2,000 of each, every edit takes about ten. Ticks add steps to each
repair: with 1,000 ticked parts in one module and a fault for each, a load, an edit and an Undo took
over three minutes in all.

## The code

site/src/rules/ has the model and the proofs, with no vars or views. The claims on `Analysis.of`
tie the remedies, their days and cost in a year, the kits and the waits to the design.
workspace.stet and selection.stet have the state, and site/src/views/ draws it.

The page uses Stet's look, tree view, data table, undo, uploads, icons, dialogs, menus, tabs,
toasts, tooltips, shortcuts and MultiSelect. It leaves out these parts:

- extra/panes, since panes fill a fixed space, and on a phone this page is one column that scrolls.
- extra/zoomable, since the cutaway is text that wraps to fit.
- extra/diff_view, since it compares texts, and the changes here are moves and figures.
- extra/data_table/grid, since a kit has one column to edit, and a plain field suits a phone.
- extra/sortable, since the tree view does its own dragging.
