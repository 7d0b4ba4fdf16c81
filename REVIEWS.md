# Reviews

## 2027-01-08, of a855211

I built the page and used it in Chromium. I found four bugs, and none is in a remedy, a kit's
quantities or a total.

### What I tried

- 300 random designs of up to 8 items, with seals, ticks, packs, fixed prices, ties and rates of 0,
  against a separate model that lists every repair. Each remedy and total agreed, and each
  unrepairable fault had a reason. So did the figures of 132 ideas, once they were tried.
- 30 odd or flawed files, odd names in the packing list, and odd numbers in English, German and French.
- Double clicks, dragging, Undo with a form open, one part edited in two tabs, a damaged save,
  replacing the design and getting it back, a phone's width, and up to 2,000 parts and faults.

### Bugs, worst first

Each starts from the example.

**1. The item form erases a figure that it doesn't take, and then saves without it.**

- Input: press Add part. Type Lamp, the price 3, and 0.125 under "Failures a year". Click in the
  tools field, type Wrench, and press Save.
- Right: the form stays open with 0.125 in it, until that's corrected. It does so for a bad figure
  if the tools field isn't clicked. The engineer gave a rate, so the part shouldn't be saved as one
  that never fails.
- Seen: the rate is erased, and the Lamp is added with no fault, so it's in no kit. The only notice
  is "This page has changed, and your text may not have been saved. You had typed: “0.125”", which
  doesn't say that the figure was refused, or why.
- Likewise, edit the Fan, type 7.5 as its minutes, and click in the tools field to add Wrench. The
  minutes go back to 15, with the same notice, and Save keeps 15. If Tab is used to reach the tools,
  7.5 stays and Save is refused.

**2. Spares can give two items one name, so that a row sets the pack of an item that it doesn't name.**

- Input: rename the Surge arrester to Fuse, and make that the baseline. Under Spares, set the
  clinic's pack of "Fuse #1 in Control box" to 0. Drag the $12.00 Fuse above the $1.50 one.
- Right: the clinic lists the $12.00 one as "Fuse #1 in Control box", as the workshop does. README.md
  says that items of one name are told apart in the kits.
- Seen: the clinic has two rows called "Fuse #2 in Control box". The "Set to" field in the second is
  for Fuse #1.
- It needs no twins. Set the clinic's pack of the Fuse to 0, and then edit the Surge arrester to be
  Varistor at $30. The clinic lists "Surge arrester" at $12.00, and the workshop "Varistor" at
  $30.00. Type 2 in the clinic's row, and it turns into "Varistor" at $30.00.

**3. The page doesn't say where the flaw is in a file's outline, faults or packs.**

- Input: save the example to a file, and take out its baseline. Make one of these changes, and open it.

  | Change | What follows "That file isn’t a design:" |
  |-|-|
  | The Filter drier's "level" to 7, or its "id" to 3 | "assembly": has contents that aren't allowed |
  | The Gas circuit's "kind" to "part" | the same |
  | "Drive overheats" to break [99], or its "id" to 20 | each fault needs its own id, and has to break listed items |
  | The workshop's "packs" to [[77, 5]] | each pack has to be for a listed item |

- Right: the message names the row, fault or pack. README.md says of a flaw that "the page says where
  it is", and a bad price does get "assembly[6].price".
- Seen: the file is rightly refused, but no line, row, fault or site is named. For the outline, it
  doesn't say what's wrong either, so every row has to be checked by hand.

**4. Undo stops after 1,000 steps.**

- Input: delete the Fan, and make 1,000 more changes. I sealed and unsealed the Cabinet. Then press
  Undo until it's disabled.
- Right: the Fan comes back. README.md says that "each change can be undone until you leave the page
  or another tab changes the design", and gives no limit.
- Seen: Undo is disabled after 1,000 presses, and the Fan and its fault are still gone.

### For the owner to decide

1. **Should the fault form save while an item is typed but not picked?** Edit "Fuse blows", type
   Compressor drive under "What it breaks", and press Save. The form closes with no notice, and the
   fault is unchanged. The totals stay at 395 days, where picking the item gives 515. The tools
   field looks the same, and does keep what's typed.
2. **How large a design should Ideas serve?** With a fault for each part, in modules of 10, it took
   8 seconds for 200 parts, a minute for 500 and 9 minutes for 1,000. It shows no progress, and
   starts again after each edit. An edit itself took under 3 seconds with 2,000 parts, or with 1,000
   ticked parts in one module, which is far quicker than README.md says.
3. **Should ungrouping a module with a fixed price say what that does?** Fix the Cabinet's price at
   $300, and ungroup it. The whole unit goes up from $1,241.50 to $1,483.50, and the notice is just
   "Removed Cabinet."

README.md calls these settled. I tried them, and they can still hurt:

4. **Waiting doesn't affect where a fault goes.** With rush orders of 90 days at the clinic, "Fuse
   blows" still goes there, shown as "$19 · 6.3 hours". The totals are 922 days and $78,364. A pack
   of 0 sends it to the workshop, for 649 days and $66,733.
5. **A key that's left out of a file takes its default.** Without the "tools" for opening the Cooling
   unit, the file opens with no warning, and the days fall from 395 to 290.
6. **Saving has limits.** A figure under Sites that's typed just before a reload is lost. A save
   that's cut short gives the example with a warning, which goes at the first edit. The old text
   stays in the browser, but the page has no way to get it back.
