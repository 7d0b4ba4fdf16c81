# Reviews

## 2027-01-08, of a855211

I built the page and used it in Chromium. I found four bugs, and none is in a remedy, a kit's
quantities or a total.

### What I tried

- 300 random designs of up to 8 items, with seals, ticks, packs, fixed prices, ties and rates of 0,
  against a separate model that lists every repair. Each remedy and total agreed, and each
  unrepairable fault had a reason. So did the figures of 132 ideas, once they were tried.
- 30 odd or flawed files, odd names in the packing list, and odd numbers in English, German and French.
- Double clicks, dragging, Undo with a form open, one part edited in two tabs, a damaged save,
  replacing the design and getting it back, a phone's width, and up to 2,000 parts and faults.

### Bugs, worst first

Each starts from the example.

**1. The item form erases a figure that it doesn't take, and then saves without it.**

- Input: press Add part. Type Lamp, the price 3, and 0.125 under "Failures a year". Click in the
  tools field, type Wrench, and press Save.
- Right: the form stays open with 0.125 in it, until that's corrected. It does so for a bad figure
  if the tools field isn't clicked. The engineer gave a rate, so the part shouldn't be saved as one
  that never fails.
- Seen: the rate is erased, and the Lamp is added with no fault, so it's in no kit. The only notice
  is "This page has changed, and your text may not have been saved. You had typed: “0.125”", which
  doesn't say that the figure was refused, or why.
- Likewise, edit the Fan, type 7.5 as its minutes, and click in the tools field to add Wrench. The
  minutes go back to 15, with the same notice, and Save keeps 15. If Tab is used to reach the tools,
  7.5 stays and Save is refused.

**2. Spares can give two items one name, so that a row sets the pack of an item that it doesn't name.**

- Input: rename the Surge arrester to Fuse, and make that the baseline. Under Spares, set the
  clinic's pack of "Fuse #1 in Control box" to 0. Drag the $12.00 Fuse above the $1.50 one.
- Right: the clinic lists the $12.00 one as "Fuse #1 in Control box", as the workshop does. README.md
  says that items of one name are told apart in the kits.
- Seen: the clinic has two rows called "Fuse #2 in Control box". The "Set to" field in the second is
  for Fuse #1.
- It needs no twins. Set the clinic's pack of the Fuse to 0, and then edit the Surge arrester to be
  Varistor at $30. The clinic lists "Surge arrester" at $12.00, and the workshop "Varistor" at
  $30.00. Type 2 in the clinic's row, and it turns into "Varistor" at $30.00.

**3. The page doesn't say where the flaw is in a file's outline, faults or packs.**

- Input: save the example to a file, and take out its baseline. Make one of these changes, and open it.

  | Change | What follows "That file isn’t a design:" |
  |-|-|
  | The Filter drier's "level" to 7, or its "id" to 3 | "assembly": has contents that aren't allowed |
  | The Gas circuit's "kind" to "part" | the same |
  | "Drive overheats" to break [99], or its "id" to 20 | each fault needs its own id, and has to break listed items |
  | The workshop's "packs" to [[77, 5]] | each pack has to be for a listed item |

- Right: the message names the row, fault or pack. README.md says of a flaw that "the page says where
  it is", and a bad price does get "assembly[6].price".
- Seen: the file is rightly refused, but no line, row, fault or site is named. For the outline, it
  doesn't say what's wrong either, so every row has to be checked by hand.

**4. Undo stops after 1,000 steps.**

- Input: delete the Fan, and make 1,000 more changes. I sealed and unsealed the Cabinet. Then press
  Undo until it's disabled.
- Right: the Fan comes back. README.md says that "each change can be undone until you leave the page
  or another tab changes the design", and gives no limit.
- Seen: Undo is disabled after 1,000 presses, and the Fan and its fault are still gone.

### For the owner to decide

1. **Should the fault form save while an item is typed but not picked?** Edit "Fuse blows", type
   Compressor drive under "What it breaks", and press Save. The form closes with no notice, and the
   fault is unchanged. The totals stay at 395 days, where picking the item gives 515. The tools
   field looks the same, and does keep what's typed.
2. **How large a design should Ideas serve?** With a fault for each part, in modules of 10, it took
   8 seconds for 200 parts, a minute for 500 and 9 minutes for 1,000. It shows no progress, and
   starts again after each edit. An edit itself took under 3 seconds with 2,000 parts, or with 1,000
   ticked parts in one module, which is far quicker than README.md says.
3. **Should ungrouping a module with a fixed price say what that does?** Fix the Cabinet's price at
   $300, and ungroup it. The whole unit goes up from $1,241.50 to $1,483.50, and the notice is just
   "Removed Cabinet."

README.md calls these settled. I tried them, and they can still hurt:

4. **Waiting doesn't affect where a fault goes.** With rush orders of 90 days at the clinic, "Fuse
   blows" still goes there, shown as "$19 · 6.3 hours". The totals are 922 days and $78,364. A pack
   of 0 sends it to the workshop, for 649 days and $66,733.
5. **A key that's left out of a file takes its default.** Without the "tools" for opening the Cooling
   unit, the file opens with no warning, and the days fall from 395 to 290.
6. **Saving has limits.** A figure under Sites that's typed just before a reload is lost. A save
   that's cut short gives the example with a warning, which goes at the first edit. The old text
   stays in the browser, but the page has no way to get it back.

## 2027-01-08, of bd3269c

I used the built page in Chromium, and looked where the review above didn't. The code is the same,
so its bugs are still open. I found four more, all in the forms or the layout, and none in a
calculation.

### What I tried

- 168 random moves, deletes, ungroupings, seals and ticks on 18 variations of the example, against a
  separate model. After each one, these agreed: the totals, which ideas are listed and their order
  (1,806 in all), the bars in Compare, the packing list, and the faults that a move's notice names.
  Undo and Redo then gave back every step.
- Moving items with the keys, and typing in the fields for tools and broken items.
- Leaving a typed pack by Tab, a click, a tap or scrolling, in sorted kits and in one of 64 spares.
- Deleting things in one tab while another has a form open, and storage that's full or blocked.
- Files with a byte order mark, or with a tool, a pack or a broken item repeated.
- Windows from 320 to 1,920 pixels wide, and outlines up to 15 levels deep.

### Bugs, worst first

Each starts from the example.

**1. An open form vanishes, with what was typed, when another tab deletes its item or fault.**

- Input: open the page in two tabs. In the first, edit the Fan, and type Big fan and the price 44.
  In the second, delete the Fan. Go back to the first.
- Right: the first tab says what happened. README.md says "An open form warns if another tab changes
  its item or fault", and it does warn if the other tab only seals the item.
- Seen: the form is gone, with no notice, and the whole unit is selected. Undo in the second tab
  brings back the Fan, but not what was typed. The same happens if a module is ungrouped while it's
  being edited, and to the form for "Fuse blows" if the Fuse is deleted.
- The forms that add things stay open, but don't warn either. Begin adding a part to the Controller,
  and ungroup that in the other tab. Only the form's title changes, and Save puts the part directly
  in the whole unit. A new fault that breaks the Controller and the Sensor just loses the Controller.

**2. Typing a tool's or an item's exact name and pressing Enter can pick a different one.**

- Input: edit the Sensor, add the tool Torque wrench, and save. The days are now 805. Edit the Fan,
  type Wrench in its tools, press Enter, and save.
- Right: the Fan needs the Wrench, and the days stay at 805. That tool is listed under just that
  name, and it's what the Fan gets if Tab or Save is pressed in place of Enter.
- Seen: the Fan needs the Torque wrench, which no site has, and the days go to 1,723. The only signs
  before saving are the list's highlight and the name on the chip.
- Likewise, add a part called Gasket to the Cabinet. Add a fault, type Gasket under "What it breaks",
  and press Enter. The fault breaks the Lid gasket, and its repair replaces that.

**3. A total can be split across two lines in the middle of its digits.**

- Input: make the window 900 pixels wide. Or set Refrigerators to 30000 under Sites, in a window
  that's 1,024 or 360 wide.
- Right: each total reads as one number.
- Seen: the yearly cost is "$46,70" with "7" below it, and the spares are "$26,49" and "6". With the
  larger fleet, the cost is "$3,898,01" and "6".

**4. The outline shows no name for an item that's deep in it.**

- Input: add eight modules, each inside the last. In the innermost, add a part called Door gasket at
  $14, and tick it.
- Right: its row shows its name, or scrolls to it. The cutaway draws it, and nests 20 levels.
- Seen: the row has only "single use" and "$14.00", even in a window that's 1,920 wide. Rows there
  have to be selected to be told apart. Two levels further out, there's room for about one letter.
  A part with no tick loses its name at 13 levels.

### For the owner to decide

1. **Should the page keep warning while it can't save?** With the browser's storage full, the first
   edit says "Your changes couldn't be saved on this device." Once that's dismissed, later edits say
   nothing. A reload loses them all without asking.
2. **Should "What it breaks" find an item by the label that it shows?** Rename the Sensor to Fuse.
   The list offers "Fuse in Cabinet", but typing "Fuse in Cab" gives "No item has that name." So
   many items of one name can't be narrowed down by their module.
3. **Should a file's tools be matched as typed ones are?** Give the clinic "Screwdriver " with a
   space at the end. The file opens with no warning, the days go from 395 to 610, and Sites has two
   boxes that both read "Screwdriver".
