# The Rocking Marble Table

This is a desk toy for finding out what one repeating motion can do. A walnut table rocks through a loop of tilts, over and over, and that's its only motor. You carve grooves and pockets in it, and its 2,400 glass marbles roll wherever the carving lets them. A zigzag becomes a pump, a barbed groove a one-way street, and two small pockets divide what comes out of a large one.

## Make a first circuit
Run this in the project's folder, and open http://127.0.0.1:8080 in a browser that has WebGPU.

    stet run

The page opens on a ready-made table called Pumps. To make a pump of your own:

1. Click **Blank** for an empty table, **×1** to carve one groove at a time, and **Pause** (the two bars above the dial).
2. Carve is already chosen. Press on a dot near the middle, and drag from dot to dot: southeast, northeast, southeast, northeast, west and west. That cuts six grooves, and brings you back to the start.

       start o---o---o
              \ / \ /
               o   o

3. Click **Trace**, and then the dot where you started. That drops a *ghost*, which rolls as a marble would if it had the table to itself. The page says:

   > Your lone marble will circulate clockwise, on a route that takes 1 lap of the dial.

4. Click **Reverse** (the two arrows above the dial) to run the loop backward. The page now says:

   > Your lone marble will circulate counterclockwise, on a route that takes 1 lap of the dial.

5. Click **Pour**, and press on the grooves for a moment to put some marbles in. Then click **Play**, and watch them roll.

## What's proved, and what's only tested
Marbles rest in *seats*. A seat in a groove holds one marble, and a pocket is a seat that holds more. A *lap* of the loop has 72 *beats*, each with a tilt, and in each beat a marble may roll on by one seat.

### Proved
`stet prove` proves these for every carving, tilt and arrangement of marbles, including any that's opened from a file.

- **No marble rolls uphill.** None ends a beat in a higher seat than it began in, under that beat's tilt.
- **A marble takes the steepest branch with room.** It only rolls down a groove from its own seat, and each steeper branch is full when the beat ends. If it stays, every downhill branch is. Ties go as [Rolling](#rolling) says, so it only loses a seat to a marble that goes before it.
- **No seat holds more than its capacity, and there are always 2,400 marbles,** counting those in the cup. Only a beat, played or taken back, moves one from seat to seat. Only pouring, scooping and carving change how many are in the cup, and carving only tips one in if there's no longer room for it where it was.
- **The seats are those of the present carving.** Each pocket is one seat, with its own capacity and walls. Each groove is a single file that can be rolled both ways, and there's no other way from seat to seat. The drawing code is given just those grooves and pockets.
- **The overlay matches a lone marble.** For each seat and beat, it finds the route that a marble would end up repeating, and rightly calls it sticking, clockwise or counterclockwise. A seat is marked with that fate, and as bright exactly if the route passes through it. There are chevrons wherever a circuit gains ground, and nowhere else. The ghost rolls as that marble would, and Trace names its fate.
- **The crowd and the ghost roll by the same tilt.** That's the loop's next one, or the lean of your hand if you're holding the table. While the motor runs undisturbed, the table is shown at that tilt halfway through the roll.
- **Step plays exactly one beat by these rules, and Back restores what came before the latest:** each marble's seat and color, the ghost's seat and the beat's number. Neither leaves anything gliding. Back doesn't change the carving, the loop or the cup. It remembers the latest 72 beats, and never reaches past a change to the carving, the loop, a marble's seat or the ghost's.
- **A saved table has the carving, the loop, the beat, and each marble's seat and the ghost's.** If it opens, those are just what's set out.
- **Nothing is removed from the shelf until you've said yes** to deleting or replacing, and in the second case until the new table is stored.
- **A table that's marked as unkept work stays so until it's marked as kept.** The page finds such work at risk unless the stored table is recorded as having all of it, and never if the two records are the same.

The proofs don't say that the page never hangs or stops with an error. That's proved of laying out the seats and finding the routes, and a move of a tool is proved never to hang.

### Only tested
`stet test` checks the other rules on examples and generated cases. It needs Chromium, and takes about ten minutes.

- **All that's drawn is only tested,** since the proofs are about seats. That includes where a bead lies, its color after a beat, the shapes of hollows and chevrons, each fate's color, and that the screen's slopes and clockwise are those of the rules.
- **So are the controls:** what each tool does and its symmetry, fingers, keys, double clicks, the panels, and the number of laps in Trace's words. Overlaps are measured in 72 windows, by mouse and by touch.
- **So is the motor:** that time becomes the right number of beats, that the lean moves smoothly, and that a drawn loop follows your hand. Tests also show that each piece of the four designed tables keeps a crowd going round, and that the ready-made loops make no ties.
- **Undo, Redo, a pinch and opening a table** each swap the whole table for another. The proofs hold for that one too, but that it's the right one, and that undoing only goes back in time, are only tested.
- **That a table goes on the same way** after Step, Back or saving is only tested, as is just when Back forgets its beats.
- **The rest of saving is only tested.** That's colors, the file's text, that a good file opens, each refusal, names, which kept table is removed, that keeping writes over no other, when the table is saved, which tab's comes back, and storage that's full or damaged.
- **That the records of work are right, and that the browser then asks,** is only tested. That includes which table a stroke, an Undo or a keep belongs to. Asking is also compared with a plain model, in eight random sessions of two tabs.

Storage that's refused outright was only tried by hand. The page has only been tried in Chromium with a software GPU, and not on a real GPU or phone, or in Safari or Firefox.

## The rules
### Tables, loops and tools
- There are four designed tables, a random one and a blank.
- Draw on the dial, and the table follows your hand. When you let go, the motor repeats what you drew in 72 even steps, however fast you drew. You can also choose a loop, reverse it (R), pause it (P) or change its speed.
- **Carve** cuts grooves, **Pocket** digs pockets that hold from 2 to 12 marbles, and **Fill** fills either in. **Pour** takes marbles from the cup, and **Scoop** puts them back. These work with up to sixfold symmetry. The keys 1 to 6 choose a tool.
- A straight drag of Carve from a dot to its neighbor cuts just the groove between them, at any size or zoom, even if each end misses by a fifth of a groove.
- A tap of Fill on the middle of a groove takes just the groove, even where a pocket covers it.
- Pour gives 30 marbles a second while it's held, so a click may give several.
- Undo (Ctrl+Z) keeps 20 steps. A stroke is one step, or two if the loop or the table was changed in the middle of it.
- Zoom with the wheel or two fingers, and move around with the right button. If the second finger lands within 0.3 seconds, whatever the first did with the tool is taken back.

Using a tool, holding the table and drawing a loop need a pointer, and the rest works by keyboard too. The panels' words and buttons, and the zoom buttons, never overlap. In a small window that's wider than it's tall, such as 500 × 400, the panels scroll sideways.

No part of a double click or double tap that closes the shelf, or a notice, acts on what's behind it. The page ignores a press near the same spot for half a second.

### Rolling
The lowest marbles go first, so a row of them moves as one. Only the direction of a tilt matters, and not how far the table leans. Ties decide what a divider does, and they always go the same way.
- **Of two equally steep branches** that have room, a marble takes the first in this order: northwest, northeast, west, east, southeast, southwest. It doesn't matter which was carved first. The four ready-made loops never make such a tie, but a drawn one can.
- **Of two equally low marbles,** the one with the smaller number goes first, and so has first choice. That includes all those in one pocket, whenever they came. Numbers aren't shown. They're given as a table is set out, and Pour takes the smallest from the cup.

### The overlay and Trace
A lone marble always ends up repeating some route. It *sticks* if that route goes back along each groove as often as it goes forward, and otherwise it *circulates*, clockwise or counterclockwise. Where a route goes round in both directions, as a figure of eight does, the direction that encloses more area over the whole route wins. If the two are equal, it's called clockwise. A crowd can do what a lone marble can't, and in Pumps it shoves its way around the red rings.

The overlay (O) paints a seat green if a lone marble that was set down there now would circulate clockwise, violet if counterclockwise, and red if it would stick. Chevrons run along each circuit in its color, and a groove that two opposite circuits share has both. Trace's ghost passes through the crowd. Neither the overlay nor Trace says anything while you hold the table by hand.

### Stepping
Step (`.`) plays the beat that the motor would have played next, and Back (`,`) takes back the latest, whichever of them played it. Either pauses the motor and moves the bob by one beat, and holding its key repeats it. Neither is a step to undo. The dial's panel says how many of this lap's beats have been played, from 0 to 71. These must always hold:
- Stepping gives just what playing would have, marble for marble.
- Back and then Step gives the same table again, colors included, and it goes on the same way.

Back forgets its beats on carving, pouring, scooping, moving the ghost, a new or reversed loop, a move of the hand that holds the table, Undo, Redo, and setting out, opening or reloading a table. A stroke that changes nothing, or that a pinch takes back, costs it none. With none to take back it's disabled, and its key does nothing.

### What you see
The rules only say which seat a marble is in, and a *bead* is drawn for it. In a groove that's at the seat's middle. Where it lies inside a pocket is only for show, and while it stays there it may be nudged any way. Beads that are set out, poured or carved around are pushed apart at once, so a paused table shows them all, apart from any that are passing each other. After Step or Back they're drawn apart too, without changing where they lie, since that decides which color leaves next, so some may overlap again after a reload. Trace's ghost always rests at the middle of its seat, so it never climbs, and it may hide a bead that's in the same seat.

"Never rolls uphill" is a rule of seats. A bead that changes seats ends no higher than it began, with one exception. One that leaves a pocket may have been lying below its new seat. The highest bead that would have stayed then goes in its place, if that's any higher. If that's still too low, it climbs to the level of the new seat and no farther, which is less than 1.6 widths. On the four designed tables, fewer than one move in 600 climbs by over a quarter of a width under the table's own loop, and fewer than one in 150 under the other ready-made loops. A bead may also swerve up or down to pass from one pocket straight into the next, and several may pass through that groove in one beat.

Uphill is judged by a beat's own tilt. The lean that's shown after Step can be half a beat from that, so a marble may seem to have gone uphill. If you take hold of the table or change its loop during a roll, any bead that would have to go on uphill is put straight in its new seat.

Two pockets look open to each other exactly when a groove joins them. If none does, there's at least half a bead of wood between them, and their beads keep to their own sides of it. A large pocket is flattened to leave room for that wall, so one that's full and walled on most sides shows its beads overlapping a little.

## Saving
The Shelf button, beside the title, lets you keep a table on the shelf, download it or open a file. The page also stores the table as you leave it.

A saved table has what [Files](#files) lists. It doesn't have the zoom, tools, speed, overlay setting, Undo's steps, Back's beats or your hand's lean. These must always hold:
- A table that's saved and opened again, in any way, goes on exactly as the original would have, marble for marble and beat for beat.
- A kept table is only lost or changed when you confirm deleting or replacing it.

### Coming back
The page reopens with your table as you left it, paused if it was, or if you've asked your device for less motion. It's saved after each change that you finish, and on pausing, hiding or leaving the page. A first visit shows Pumps, and so does one whose table can't be read, which the page says. A browser that's killed, rather than closed, may forget its last minute or so of these saves.

Two tabs never change each other's table, and the page reopens with the one that you changed last. That goes for a reload too, so keep the other tab's table first if you want it. Pausing, keeping, stepping, going back and letting the motor run aren't changes, but dropping the ghost is.

If storage is full or refused, the page says so, and what was saved stays.

### Being asked before you leave
A table is *unkept work* from when you change it with a tool other than Trace, or draw its loop, until you keep or download that same table. It's still so in any tab that opens with it. Undoing or redoing such a change is a change too. Choosing or reversing a loop isn't work, and going from one table to another by Undo or Redo neither adds work nor keeps any.

**The browser asks before you leave a tab that has unkept work, on the table or behind Undo or Redo, unless the page would reopen with that work.** That goes for a single tab too, and for earlier work as well as the latest. It doesn't ask about the earlier or undone steps of the table that it would reopen with. It may still ask once the work is out of Undo's reach, or another tab has kept it. It also asks if such a change couldn't be saved, even if you've kept the table since.

A tab that has added nothing to a table doesn't ask while another carries on with that same table, by adding to it or giving it another loop. It does once the other takes away a groove, a pocket or a marble, or undoes or redoes any work.

These are the limits:
- A tab that has never been clicked can't ask.
- A stroke or a loop counts once you've let go.
- A download counts once it has begun, even if it's then refused or canceled.
- A table still counts as kept after you delete it from the shelf.
- A tab that only plays or steps the saved table may move its saved beat on, and change whether it reopens paused.
- Only a tab that has the work can ask. Once you've closed it, a change in a tab that was open from before replaces the saved table without a question.
- A table that an early release stored, with no mark of unkept work, isn't known to be such until you next work on it.

### The shelf
A name has 1 to 40 characters, once the spaces at its ends are dropped, and an accented letter or an emoji counts as one. If it's taken, ignoring case, you're asked before that table is replaced, and replacing needs room for both. If two tabs keep a name at the same instant, both tables are listed.

All tabs share the shelf, which lists the latest kept first, and has as much room as the browser gives it. The largest table takes about 340 KB. A damaged table costs none of the others, and is listed until you delete it.

Keeping gives the table in front of you that name, and undoing an earlier step takes it away again. A ready-made table stays lit, with its own caption. Download uses the name too, and a browser may cancel it if that takes very many bytes, as 40 family emoji do.

Opening a table from the shelf or a file is one step to undo, and leaves the motor as it was. Its name, or "Untitled", replaces the caption. Keeping, deleting and downloading aren't steps.

### Files
A file is refused whole, with a reason, if it isn't a table or shows something that the toy could never have. Opening one doesn't put it on the shelf.

It's JSON in UTF-8, with these members and no others. A pair `[q, r]` is `q` steps east of the middle and then `r` steps southeast. A carving's steps are dots, and a seat's are beads, of which there are four to a dot. So the dot `[3, 0]` has the seat `[12, 0]`.

| Member | What it has |
|-|-|
| `format` | `"rocking marble table 1"` |
| `name` | Its name, if it has one |
| `grooves` | Each is like `{"from": [3, 0], "to": [4, 0]}`, between neighboring dots. A dot is on the table if `q`, `r` and `q + r` are all from -16 to 16 |
| `pockets` | Each is like `{"at": [3, 0], "holds": 5}`, and holds from 2 to 12. A dot has one at most |
| `tilts` | The loop's 72 tilts. Each is `[e, s]`, the whole numbers by which the table drops with a step east and a step southeast. The dial's rim is a lean of 1000, so neither is beyond ±1000, and `4(e² − es + s²)` is at most `3 × 1002²`, which allows for rounding |
| `beat`, `share` | The next beat, from 0 to 71, and how much of the last has been shown, from 0 to under 1 |
| `ghost` | The seat of Trace's ghost, if there is one |
| `marbles` | All 2,400, in the order of their numbers. Each is like `{"seat": [12, 0], "color": [0.05, 0.69, 0.13], "grain": 0.4, "bead": [12.3, -0.5]}`. One with no `seat` is in the cup |

A `color` is red, green and blue light, each from 0 to 1, and `grain`, from 0 to 1, is the twist in the glass. `bead` is where the bead lies, in beads east and south of the middle. `grain` and `bead` may be left out, and a bead that isn't on its seat's floor is set down afresh.

## The code
It's all in site/src.

| Part | Modules |
|-|-|
| The rules, in whole numbers | lattice, track, marbles, route, survey, carving |
| What the claims mean, and their lemmas | rule, laps, seating, laying |
| The toy | toy, chart (its hollows and overlay), rocking, ghost, beads, plane |
| Changing it | editor, tools, underway (a stroke), timeline (Undo's steps) |
| The ready-made tables | patterns, surprise, chisel, layout |
| Saving | saved (the format), names, shelf, ledger (what has changed), left (what's stored), version (comparing tabs' tables), leaving (when to ask), autosave |
| Drawing | scene, stage, viewport, wood, hollows, glass, overlay, marks |
| The page | app, bench (its state), words, tabletop, gallery, motor, dial, toolbox, legend, keys, drawer (the shelf's dialog), shield (double clicks), thumbnail |

A module's tests are beside it, and what several share is in helpers/. app.tests makes the first circuit above, panels.tests measures the layout, and leaving_model.tests has the plain model of asking. The spec functions and the tests' models repeat the code on purpose, so keep them apart from it.

With every groove carved, a tap of Fill has been measured at up to 0.4 seconds, and a page with Undo's 20 steps at up to 450 MB.

The page uses Stet's look, icons, tooltips, shortcuts, dialog, toasts, the file button of uploads, extra/undo and extra/gestures, and the rules and buttons of extra/zoomable. It leaves out the `Zoomable` view, since that takes drags for panning where this page carves, and would enlarge the canvas's pixels instead of drawing it afresh. The shelf is a list of pictures in one order, with no columns, so it isn't an extra/data_table. It uses `Storage` directly, since `storage.records` shows a change before it's stored, and a `storage.slot` is the same in every tab.
