# Which Spares to Stock

A page for the service engineer of a vaccine refrigerator. For each fault, it finds whether a part,
a module or the whole unit is the cheapest thing to replace at a clinic, a district workshop and the
factory. From that it works out each site's spares kit, and the fleet's days without cooling.

It runs in the browser with no server, and is written in Stet, whose pages are experimental.

    stet run --watch    # serves the page, and needs Node 22.15 or later
    stet test           # the page's tests need Chromium
    stet prove

## Using it

The page opens on an example with made-up figures. Try dragging its Fan into the Cabinet: the clinic
can now reach it, and the fleet gains 121 days of cooling a year.

- **Assembly** is the outline. Add, edit, seal and regroup its items. To move one without dragging,
  use its "Inside" list.
- **Repairs** has each fault's remedy at each site. Choose one to see a cutaway, the steps and the
  bill, or what makes it unrepairable there. The cutaway draws items that are more than 20 levels
  deep side by side.
- **Spares** has each site's kit, and a packing list to download.
- **Compare** shows what you've changed since the baseline, and what that did to each fault.
- **Ideas** tries single changes for you, and lists those that help most.
- **Sites** has the tools, travel and labor of each site, and the size of the fleet.

Your work is kept in the browser, and each change can be undone until you leave the page or another
tab changes the design. The File menu saves and opens designs. A file with an unknown or repeated key
is refused, and the page says where it is. A key that's left out takes its default, if it has one.

## The rules

These are **proved** for every design, of any calculation that finishes. They're stated in
site/src/rules/repair_spec.stet, and claimed in repair.stet and outcome.stet beside it.

- A repair never reaches inside a sealed module, and never needs a tool that the site lacks.
- A repair renews everything that the fault breaks, by itself or with a module that holds it, and
  opens every cover on the way. It does no work inside a module that it replaces.
- A cover is charged once in a repair, however many broken parts are behind it.
- Every listed fault gets one remedy at each site, or is marked unrepairable there. It's marked so
  only if no permitted repair exists.
- No permitted repair at that site costs less, counting parts, labor, travel and downtime.
- A fault goes to the site where it's cheapest, and to the nearer one in a tie.

These are **only tested**:

- What the proofs are given: a module's price as the sum of its contents, and which site's figures
  go with which name.
- The days without cooling, the yearly totals, the kits, and a bill's split into its four charges.
- Editing and regrouping, the comparison, the ideas, and the reasons given for a remedy.
- That the largest figures which can be typed don't overflow.
- Saving, undo, and all that the page draws, which the tests read back in Chromium.

That the rows form one outline, and that each fault breaks listed items, is checked at every edit
and load.

## What the figures assume

The brief leaves these open, so they were decided here.

- A fault can break several items at once. A broken module has to be replaced, not just opened.
- A module's price is its housing plus its contents, so regrouping changes it. You can give a fixed
  price instead.
- Cooling is lost for the site's travel and wait, plus the minutes of work. A fault can be marked as
  leaving the cooling on. Each line of a bill is rounded to the cent.
- Failures come at random, and the sites of one kind share the fleet evenly. A kit has enough of
  each spare to last until the next delivery at the chosen confidence, and always at least one.
  The days without cooling don't allow for running out.
- **The cost of holding stock doesn't affect where a fault is sent.** It's shown beside the other
  totals, since a cheap repair can put an expensive spare in every clinic.
- A fault that no site can repair has no cost or end, so the totals leave it out and say so. They
  aren't compared with a baseline that leaves out different faults.
- Deleting an item takes it out of its faults, and deletes any fault that then breaks nothing.
- Ungrouping removes just a module's housing. A fault that broke the module then breaks each item
  that was directly in it. If a fault breaks an empty module, ungrouping that is refused.
- A fault that breaks a module breaks whatever is in it now. So moving a part out of the Cooling
  unit also takes it out of the flood's reach, unless the fault lists that part too.

Ideas works the design out again for each change that it tries. That's a moment for the example,
and took about ten seconds for 200 parts and 200 faults.

## The code

site/src/rules/ has the model and the proofs, with no vars or views. workspace.stet and
selection.stet have the state, and site/src/views/ draws it.

The page uses Stet's look, tree view, data table, undo, uploads, icons, dialogs, menus, tabs,
toasts, tooltips, shortcuts and MultiSelect. It leaves out these parts:

- extra/panes, since panes fill a fixed space, and on a phone this page is one column that scrolls.
- extra/zoomable, since the cutaway is text that wraps to fit.
- extra/diff_view, since it compares texts, and the changes here are moves and figures.
- extra/sortable, since the tree view does its own dragging.
