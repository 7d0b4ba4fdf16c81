# Which Spares to Stock

This is a page for the service engineer of a vaccine refrigerator, who has to choose the spares that
are sent to distant clinics. You describe the refrigerator as parts inside modules, and list its
faults. For each fault, the page finds whether a part, a module or the whole unit is the cheapest
thing to replace at a clinic, a district workshop and the factory. From that it works out each
site's kit of spares, the yearly cost, and the days that the fleet spends without cooling.

It runs in the browser with no server. It's written in Stet, whose pages are experimental.

## A first session

You need Stet, and Node 22.15 or later. Run this in the project's folder:

    stet run --watch

1. Open http://127.0.0.1:8080. The page starts on an example with made-up figures. Its totals are
   395 days without cooling, $46,707 a year, and $26,496 of spares on shelves.
2. Under Repairs, click **Fan seizes**. A new Fan costs $529 and 6.0 days at the workshop, or $3,320
   and 40.0 days at the factory, so the fault goes to the workshop. Click **Unrepairable** in that
   row to see why the clinic can't do it: "Opening Cooling unit needs Wrench."
3. In the outline, drag the **Fan** onto the **Cabinet**. A notice says that "Flood damage" no
   longer reaches it, and the clinic can now replace it for $35 in 6.6 hours.
4. Look at the totals. They're now 290 days, $37,639 a year and $28,128 on shelves, so the move
   saves 105 days of cooling a year.
5. Under Spares, click **Packing list**. That downloads packing-list.csv, which has these lines
   among others:

       Site,Spare,In each kit,Kits,Total to send,Price each (USD)
       Clinic,Fan,1,120,120,16.00

For your own refrigerator, choose "Start an empty design" from the File menu. The page has these
parts:

- **Assembly** is the outline, where you add, edit, seal, move and ungroup items. An item's "Inside"
  list moves it without dragging.
- **Repairs** has each fault's *remedy* at each site, with a cutaway, the steps and the bill.
- **Spares** has each site's kit, and how often each shelf is found empty.
- **Compare** lists what you've changed since the *baseline*, which is the design that changes are
  measured against, and shows what that did to each fault.
- **Ideas** tries single changes for you, and lists those that help most.
- **Sites** has each site's tools and figures, and those of the fleet.

## What's proved, and what's only tested

The calculations and edits that matter most are proved: the remedies, the site that each fault goes
to, the spares that each kit lists, and what each edit leaves alone. Below, a rule marked **Proved**
holds for every design, whenever its calculation or edit finishes.

A rule marked **Tested** is only tested. So is all that lies between the calculations and you:
reading a form or a file, which edit each control makes, saving, Undo, the packing list, and
everything that's drawn. That nothing panics is only tested too, as with the largest figures that
can be typed, the highest id and a design that's 300 levels deep.

## The rules

### Remedies

**Proved**

- Every listed fault gets one remedy at each site, or is marked unrepairable there. It's marked so
  only if no permitted repair exists.
- A repair never reaches inside a sealed module, and never needs a tool that the site lacks.
- A fault can break several items. A repair replaces each of them, by itself or with a module that
  holds it, so a broken module is never just opened. It opens every cover on the way.
- A repair does no work inside a module that it replaces. Apart from ticked parts, it works only on
  what the fault breaks, and on the modules that hold that.
- A bill has parts, labor, travel and downtime, which add up to the repair's cost. Each line is
  rounded to the cent. A cover is charged once, however many broken parts are behind it.
- No permitted repair has a lower bill than the remedy, by that site's own tools and figures.
- A module's price is its housing plus its contents, unless you give it a *fixed price* that
  includes them.
- A fault goes to the site where its bill is lowest, and to the nearer one in a tie. Waiting for
  spares and holding them aren't on a bill, so they affect neither the remedy nor where it goes.

**Tested**

- Where opening a module costs the same as replacing it, it's opened.
- The page shows how a bill splits into its four charges, and says why a module is replaced whole or
  a fault is unrepairable.

### Ticked parts

You can *tick* a part, such as a gasket, "Replace whenever its module is opened". A module can't be
ticked.

**Proved**

- A repair that opens the module directly holding a ticked part replaces that part exactly once,
  broken or not. Opening only a module further out doesn't, and nor does replacing its module whole.
- That's a step like any other, with the part's price, minutes and tools, so it counts in the bill,
  the days and the kits. A site that can't replace the part can't open its module, though it may
  replace that module or one that holds it.
- A tick stays with its part through moves and ungrouping, and applies to whichever module then
  holds it.

**Tested**

- The outline marks the part "single use". If the fault doesn't break it, its step says that opening
  the module uses it up, and the cutaway shows it as replaced but not broken. If it stops a repair,
  the reason names it.

### Kits and packs

A *pack* is how many of an item each site of one kind keeps. It's automatic until you type a number
in "Set to" under Spares, and again once you empty that. "Set another pack" is for an item that
isn't listed.

**Proved**

- A site's kit has every spare that's replaced by the repairs sent there, and no other. A fault
  whose rate is 0 doesn't count.
- Each spare is listed once, with its price, its yearly use and a quantity of at least one. If its
  pack is set, that's the quantity.
- A site never replaces an item whose pack there is 0. It may still open it, or replace a module
  that holds it. No other pack affects which repairs are permitted, or which are cheapest.
- Any item's pack can be set or cleared, and that changes nothing else in the design. A pack stays
  with its item through moves and edits, and goes when the item is deleted or ungrouped.
- Every spare in a kit, and every item with a set pack, has a row under Spares. A row has its item's
  present label and price. If the item has left the design, the row has the baseline's instead, and
  says "Removed from the design". No other row that's out of the kit says that.

**Tested**

- Failures come at random, as a Poisson distribution, and the sites of one kind share the fleet
  evenly. An automatic pack is the fewest that last until the next delivery at the fleet's
  confidence, and is never 0.
- The share of calls that find the shelf empty is the expected calls beyond the pack, over all that
  are expected between deliveries.
- Raising a pack of 1 or more never changes a remedy or adds days, though raising one from 0 can. If
  a pack of 0 stops a repair, the reason names the item as not stocked.
- A kit shows what it's worth, and a stocked row names the faults that it's for.
- A spare that has left the kit since the baseline is struck out, and so is a set pack that no repair
  there uses. Neither is stocked or in the packing list. A removed item's row has no "Set to".

### Days and costs

**Proved**

- A repair's days without cooling are its site's "Travel and wait", plus the minutes of each step.
  If any of its spares has run out, it also waits for one rush order. Spares run out independently.
- A fault that's marked as leaving the cooling on loses no days, though it still uses up spares.
- The year's days and cost of repairs count each fault at the site that it goes to, as often as it
  happens in the fleet. No limit is proved on the rounding in those sums.
- A fault counts as missing from the totals just when no site can repair it and its rate is above 0.
- Two designs can be compared just when each fault that's missing from either one's totals is listed
  in both, and is unrepairable in both.

**Tested**

- The total days, and each fault's bar in Compare, include the waits. The days beside a remedy don't.
- The yearly cost is repairs, plus waiting at the fleet's cost for a day, plus holding. Holding costs
  a percentage a year of the spares on shelves. The page also counts each site's repairs a year.
- The page says when a fault is missing from the totals. If the design and its baseline can't be
  compared, the totals and the kits' worth say so.
- Each total, and its change since the baseline, is whole and on one line in any window from 320
  pixels wide. That's for figures up to $999,999,999, and a longer one may be broken.

### Editing

**Proved**

- Every edit of an item leaves one outline, and changes no site but for the packs of what it
  removes. An edit that's refused changes nothing.
- Any item but the whole unit can **move** into any module that's not itself or in it, unless a
  fixed price would go below $0 or above $1,000,000. Every item and fault is kept, and every other
  item stays in its own module.
- Each module that gains the item, at any depth, goes up by the item's price as a spare. Each that
  loses it goes down by as much, whether its price is fixed or not. No other price changes.
- A fault *reaches* an item if it lists that item or any module that holds it. The faults that are
  named for a moved item are just those that have stopped or begun reaching it.
- **Ungrouping** removes only a module's housing, and its contents go into the module that held it.
  Every fault is kept, and one that broke the module breaks those contents instead. It's refused
  only for the whole unit, or for an empty module that a fault breaks. If the module had a fixed
  price, that's dropped, so those that held it can then cost more or less.
- Any item can be **edited**, except to make the whole unit or a module with contents into a part.
- Any item but the whole unit can be **deleted**. That removes just the item and what's in it, and
  keeps every fault that still breaks something.
- Adding, editing, deleting or ungrouping changes nothing that was entered for another item, even a
  fixed price. Adding or editing an item changes no existing fault.
- Saving or deleting a fault keeps every other fault, and changes no item or site.
- The id that's found for a new item or fault isn't used in the design or its baseline.

**Tested**

- A new item goes into the selected module, or beside the selected part. A moved one goes where it's
  dropped. A move that's refused for a fixed price names that module.
- A fault that's left with nothing to break is deleted. The others keep their order.
- After a move, or an Undo or a Redo of one, a notice names the faults whose reach has changed.
  Compare and Ideas say the same beside each move.
- Items of one name are told apart by their modules, as in "Pin #2 in Left door", in the remedies
  and their steps, the kits, Compare, Ideas and the lists to choose from.
- The cutaway draws items that are more than 20 levels deep side by side.

### Compare and Ideas

**Tested**

- Compare says which items were added, moved, sealed, unsealed, edited or removed. It says which
  part gained or lost a tick, even a new one, but a deleted part is just "Removed".
- It gives the old and new values of a pack, a rush order, the holding cost, and the fixed price of
  a module that gained or lost an item.
- It labels an item as it is now, unless it has been renamed or removed.
- Beside a move, it goes by each fault as it was in the baseline and as it is now. One that has been
  added or deleted since is named there only if the move makes a difference to it.
- Ideas tries moving each item out of its module, unsealing each module, and giving each site one
  more tool. It tries one more, one fewer and none of each spare in a kit, up to the largest pack
  that can be typed, and clearing each set pack. It doesn't try ticks.
- It lists no change twice. A set pack stays put when the design changes, so clearing a pack and
  setting it to its automatic number are two changes.
- Ideas are ordered by the faults that they make repairable, then cost saved to the cent, then days
  saved. A fault whose rate is 0 doesn't count as gaining or losing a repair.

### Typing

**Tested**

- Each figure has a limit. For example, a pack is a whole number from 0 to 1,000,000, a rush order
  takes 0 to 1,000 days to the hundredth, and holding is a whole percentage from 0 to 100.
- A figure that's refused changes nothing, and the page says what that field allows. In a form, it
  stays as typed whatever else is done there, and stops Save until it's corrected.
- **Enter** takes the tool or item that has just the typed name, whatever its capitals or outer
  spaces. That one is listed first, and the arrow keys choose another. Part of a name takes the
  first that has it.
- Of several with that name, Enter takes the first, counting only those that are spelled as typed if
  any is. It passes over one that's chosen already, so typing "Pin" twice takes two pins. If none is
  left, the list says "already chosen", and Enter adds nothing.
- If the text that's **left under "What it breaks"** is the name of just one item, whatever its
  capitals or outer spaces, Save adds that item, once. Any other text that isn't blank stays there
  and stops Save, and the form says to pick an item or clear it. So does a name that two items have,
  even in different capitals.
- A typed tool takes the spelling that the design already has for it. Sites lists every tool that an
  item needs or a site has.

### Saving and files

**Checked as the page runs**

- A design that's loaded has rows that form one outline. At every load and edit, each fault has its
  own id and breaks listed items, each pack is for a listed item, and only parts are ticked.

**Tested**

- The whole design and its baseline are kept in the browser. You can undo changes until you leave
  the page, or another tab changes the design.
- A tab that has missed another's change refuses its next step, and shows the newer design. An open
  form warns if another tab changes its item or fault.
- The File menu saves a design with its baseline, and opens both as one step that can be undone. A
  file with no "baseline" opens as its own. A flaw in either, such as an unknown or repeated key,
  refuses the whole file. The page says where it is, apart from the cases under Limits.
- In a file, a site's "packs" is a list of pairs, each an item's id and its pack. A part's tick is
  its "used_up_by_opening".
- A key that's left out takes its default with no warning, so a missing "tools" or "price" means
  none or $0. A key that has no default, such as a name, has to be there.
- So an older file or save opens with no set packs and no ticks, and with rush orders and holding at
  0. It has the remedies, kits and totals that it had.
- An empty design starts with the example's sites and fleet.

## Limits

The owner has accepted these:

- A cheap repair can put an expensive spare in every clinic, or wait long for one. The totals show
  that, and a pack of 0 overrules it.
- Kits are sized for the average site, and the confidence is for each spare. So a busier site, or a
  kit as a whole, can fall short of it.
- A browser that's killed can lose its last minute of edits. A pack, or a figure under Sites, isn't
  saved until its field is left or Enter is pressed.
- Unknown keys in the browser's own save are skipped. A save that can't be read is kept, but can't
  be downloaded.

These are still open:

- An open form closes with no notice if another tab removes its item or fault. One that adds
  something isn't warned when another tab removes a module or item that it names.
- Some flaws in a file's outline, faults or packs are refused without saying where.
- Undo goes back 1,000 steps.
- The page warns only once that the browser's storage is full.
- A very deep row in the outline has no room for its name.
- A file's tools are matched exactly, spaces included.
- "What it breaks" searches names, and not labels such as "Fuse in Cabinet".
- Ungrouping a module with a fixed price doesn't announce the change in price.

Large designs are slow. These times were measured on the built page, in Chromium on 4 cores. Each
design had a fault for each part, and modules of 10 parts unless its row says otherwise.

| Design | Loading | An edit or Undo | Opening Compare | Ideas |
|-|-|-|-|-|
| 200 parts | 0.2 s | 0.1 s | 0.1 s | 6 s |
| 1,000 parts | 1 s | 0.6 s | 0.3 s | 8.5 minutes |
| 2,000 parts | 4 s | 2 s | 0.6 s | not measured |
| 1,000 ticked parts in one module | 6 s | 2.5 s | 40 s | not measured |

Ideas works the design out again for each change that it tries. That took a quarter of a second for
the example, and 70 to 85 seconds for 500 parts. It shows no progress, and starts again after each
edit.

## Working on the code

    stet test     # the page's tests need Chromium
    stet prove

site/src/rules/ has the model and its proofs, with no vars or views. The proved rules are the claims
there, and the files that end in `_spec.stet` define their terms. Start at `Analysis.of`, whose
claims tie the remedies, the year, the kits and the waits to the design. workspace.stet and
selection.stet have the state, and site/src/views/ draws it. views/figures.stet says how to add a
figure.

Tests are in the .tests file beside what they test. The rules' tests share fixtures.tests and
generated.tests, and the page's share views/helpers.tests. Among the page's, picking.tests is for
typed names, and moves.tests, stock.tests and ticks.tests follow the example through those features.

The page uses Stet's look, tree view, data table, undo, uploads, icons, dialogs, menus, tabs,
toasts, tooltips, shortcuts and MultiSelect. It leaves out these parts:

- It doesn't use extra/panes, since panes fill a fixed space, and on a phone this page is one column
  that scrolls.
- It doesn't use extra/zoomable, since the cutaway is text that wraps to fit.
- It doesn't use extra/diff_view, since that compares texts, and these changes are moves and figures.
- It doesn't use extra/data_table/grid, since a kit has one column to edit, and a plain field suits
  a phone.
- It doesn't use extra/sortable, since the tree view does its own dragging.
