# The Rocking Marble Table

A walnut table rocks through one loop of tilts, over and over, and that's its only motor. Its 2,400 glass marbles roll wherever the carving lets them. The shapes of the grooves do the rest: a zigzag is a pump, a barbed groove is a one-way street, and two small pockets divide what comes out of a large one.

    stet run     # serves it at http://127.0.0.1:8080, for a browser that has WebGPU
    stet prove   # proves the claims
    stet test    # runs the tests

## What you can do
- **Choose a table.** There are four designs, a random one and a blank.
- **Draw the tilts** on the dial. The table follows your hand, and when you let go the motor repeats what you drew. It does that in 72 even steps, however fast you drew. Or choose a loop, reverse it (R), pause it (P) or change its speed.
- **Step** (`.`) through the beats, and go **Back** (`,`) as far as a lap. Either pauses the motor, and holding its key repeats it.
- **Carve** grooves, dig **pockets** that hold from 2 to 12 marbles, and **fill** them in again, with up to sixfold symmetry. **Pour** marbles from the cup, and **scoop** them back. The keys 1 to 6 choose a tool, and Ctrl+Z undoes. A straight drag of Carve from a dot to its neighbor cuts just the groove between them, at any size or zoom, even if each end misses by a fifth of a groove. A tap of Fill on the middle of a groove takes just the groove, even where a pocket covers it. A stroke is one step to undo, or two if the loop or the table was changed in the middle of it.
- **Read the overlay** (O). A seat is green if a lone marble that was set down there now would end up circulating clockwise, violet if counterclockwise, and red if it would stick. Chevrons run along each circuit in its color, and a groove that two opposite circuits share has both. **Trace** drops such a marble, as a ghost that passes through the crowd, and says what it will do. Neither the overlay nor Trace says anything while you hold the table by hand.
- **Zoom** with the wheel or two fingers, and move around with the right button. If the second finger lands within 0.3 seconds, whatever the first did with the tool is taken back.
- **Keep** a table on the shelf, **download** it or **open** a file. The Shelf button, beside the title, has all three.

Using a tool, holding the table and drawing a loop need a pointer. The rest works by keyboard too. The panels' words and buttons, and the zoom buttons, never overlap, by mouse or by touch.

## Stepping
Step plays the beat that the motor would have played next, for the crowd and the ghost. Back takes back the latest beat, whichever of them played it. After either, every bead is at rest in its seat at once, and the bob has moved by one beat. The dial's panel says how many of this lap's beats have been played, from 0 to 71. Neither is a step to undo. These must always hold:
- Stepping gives just what playing would have, marble for marble.
- Back and then Step gives the same table again, colors included, and it goes on the same way.
- Back doesn't change the carving, the loop or the cup.

So Back remembers the latest 72 beats, but none from before a change. That's carving, pouring, scooping, moving the ghost, a new or reversed loop, a move of the hand that holds the table, Undo, Redo, and setting out, opening or reloading a table. A stroke that changes nothing, or that a pinch takes back, costs it no beats. With none to take back it's disabled, and its key does nothing.

## Saved tables
A saved table has the carving, the loop, the beat that it has reached, each marble's number, color and seat, and Trace's ghost. It doesn't have the zoom, tools, speed, overlay setting, Undo's steps, Back's beats or your hand's lean. These must always hold:
- A table that's saved and opened again, in any way, goes on exactly as the original would have, marble for marble and beat for beat.
- Whatever is opened, there are 2,400 marbles, no seat is overfull, and the overlay matches a lone marble.
- A kept table is only lost or changed when you confirm deleting or replacing it.

### Coming back
The page reopens with your table as you left it, paused if it was, or if you've asked your device for less motion. It's saved after each change that you finish, and on pausing, hiding or leaving the page. A first visit shows Pumps, and so does one whose table can't be read, which the page says. A browser that's killed, rather than closed, may forget its last minute or so of these saves.

Two tabs never change each other's table, and the page reopens with the one that you changed last. That goes for a reload too, so keep the other tab's table first if you want it. Pausing, keeping, stepping, going back and letting the motor run aren't changes, but dropping Trace's ghost is.

If storage is full or refused, the page says so, and what was saved stays.

### Being asked before you leave
A table is *unkept work* from when you change it with a tool other than Trace, or draw its loop, until you keep or download that same table. It's still so in any tab that opens with it. Undoing or redoing such a change is a change too. Going from one table to another by Undo or Redo neither adds work nor keeps any.

**The browser asks before you leave a tab that has unkept work, on the table or behind Undo or Redo, unless the page would reopen with that work.** That goes for a single tab too, and for earlier work as well as the latest. It doesn't ask about the earlier or undone steps of the table that it would reopen with. It may still ask once the work is out of Undo's reach, or another tab has kept it. It also asks if such a change couldn't be saved, even if you've kept the table since.

A tab that has added nothing to a table doesn't ask while another carries on with that same table, by adding to it or giving it another loop. It does once the other takes away a groove, a pocket or a marble, or undoes or redoes any work.

These are the limits:
- A tab that has never been clicked can't ask.
- Undo keeps 20 steps.
- A stroke or a loop counts once you've let go.
- A download counts once it has begun, even if it's then refused or canceled.
- A tab that only plays or steps the saved table may move its saved beat on.
- Only a tab that has the work can ask. Once you've closed it, a change in a tab that was open from before replaces the saved table without a question.
- A table that was left before the page marked unkept work isn't known to be such until you next work on it.

### The shelf
A name has 1 to 40 characters, once the spaces at its ends are dropped, and an accented letter or an emoji counts as one. If it's taken, ignoring case, you're asked before that table is replaced. The old one only goes once the new one is stored, so replacing needs room for both. If two tabs keep a name at the same instant, both tables are listed.

All tabs share the shelf, which lists the latest kept first, and has as much room as the browser gives it. The largest table takes about 340 KB. A damaged table costs none of the others, and is listed until you delete it.

Keeping gives the table in front of you that name, which Download then uses. A ready-made table stays lit, with its own caption.

Opening a table from the shelf or a file is one step to undo, and leaves the motor as it was. Its name, or "Untitled", replaces the caption. Keeping, deleting and downloading aren't steps.

No part of a double click or double tap that closes the shelf, or a notice, acts on what's behind it. The page ignores a press near the same spot for half a second.

### Files
A file is refused whole, with a reason, if it isn't a table or shows something that the toy could never have. Opening one doesn't put it on the shelf.

It's JSON in UTF-8, with these members and no others. A pair `[q, r]` is `q` steps east of the middle and then `r` steps southeast. A carving's steps are dots, and a seat's are beads, of which there are four to a dot. So the dot `[3, 0]` has the seat `[12, 0]`.

| Member | What it has |
|-|-|
| `format` | `"rocking marble table 1"` |
| `name` | Its name, if it has one |
| `grooves` | Each is like `{"from": [3, 0], "to": [4, 0]}`, between neighboring dots. A dot is on the table if `q`, `r` and `q + r` are all from -16 to 16 |
| `pockets` | Each is like `{"at": [3, 0], "holds": 5}`, and holds from 2 to 12. A dot has one at most |
| `tilts` | The loop's 72 tilts. Each is `[e, s]`, the whole numbers by which the table drops with a step east and a step southeast. The dial's rim is a lean of 1000, so neither is beyond ±1000, and `4(e² − es + s²)` is at most `3 × 1002²`, which allows for rounding |
| `beat`, `share` | The next beat, from 0 to 71, and how much of the last has been shown, from 0 to under 1 |
| `ghost` | The seat of Trace's ghost, if there is one |
| `marbles` | All 2,400, in the order of their numbers. Each is like `{"seat": [12, 0], "color": [0.05, 0.69, 0.13], "grain": 0.4, "bead": [12.3, -0.5]}`. One with no `seat` is in the cup |

A `color` is red, green and blue light, each from 0 to 1, and `grain`, from 0 to 1, is the twist in the glass. `bead` is where the bead lies, in beads east and south of the middle. It's saved because it decides which color leaves a pocket next. `grain` and `bead` may be left out, and a bead that isn't on its seat's floor is set down afresh.

## The rules
The carving is a network of *seats*. A seat in a groove holds one marble, and a pocket holds more. A *lap* of the loop has 72 *beats*, each with a tilt, and in each beat a marble may roll on by one seat. The lowest go first, so a row of them moves as one. Only the direction of a tilt matters, and not how far the table leans.

Ties decide what a divider does, and they always go the same way.
- **Of two equally steep branches** that have room, a marble takes the first in this order: northwest, northeast, west, east, southeast, southwest. It doesn't matter which was carved first. The four ready-made loops never make such a tie, but a drawn one can.
- **Of two equally low marbles,** the one with the smaller number goes first, and so has first choice. That includes all those in one pocket, whenever they came. Numbers aren't shown. They're given as a table is set out, and Pour takes the smallest from the cup.

A lone marble always ends up repeating some route. It *sticks* if that route goes back along each groove as often as it goes forward, and otherwise it *circulates*, clockwise or counterclockwise. Where a route goes round in both directions, as a figure of eight does, the direction that encloses more area over the whole route wins. If the two are equal, it's called clockwise. A crowd can do what a lone marble can't, and in the first table it shoves its way around the red rings.

### What you see
The rules only say which seat a marble is in, and a *bead* is drawn for it. In a groove that's at the seat's middle. Where it lies inside a pocket is only for show, and while it stays there it may be nudged any way. Beads that are set out, poured or carved around are pushed apart at once, so a paused table shows them all, apart from any that are passing each other. After Step or Back they're drawn apart too, without changing where they lie, since that decides which color leaves next. Trace's ghost always rests at the middle of its seat, so it never climbs.

"Never rolls uphill" is a rule of seats. A bead that changes seats ends no higher than it began, with one exception. One that leaves a pocket may have been lying below its new seat. The highest bead that would have stayed then goes in its place, if that's any higher. If that's still too low, it climbs to the level of the new seat and no farther, which is less than 1.6 widths. On the four designed tables, fewer than one move in 600 climbs by over a quarter of a width under the table's own loop, and fewer than one in 150 under the other ready-made loops. A bead may also swerve up or down to pass from one pocket straight into the next, and several may pass through that groove in one beat.

Uphill is judged by a beat's own tilt, which the motor's lean passes through halfway through the roll. If you take hold of the table or change its loop during a roll, any bead that would have to go on uphill is put straight in its new seat.

Two pockets look open to each other exactly when a groove joins them. If none does, there's at least half a bead of wood between them, and their beads keep to their own sides of it. A large pocket is flattened to leave room for that wall, so one that's full and walled on most sides shows its beads overlapping a little.

### Proved
These hold for every carving, tilt and arrangement of marbles.

**Rolling**
- **No marble rolls uphill.** None ends a beat in a higher seat than it began in, under that beat's tilt.
- **A marble takes the steepest branch with room.** It only rolls down a groove from its own seat, and each steeper branch is full when the beat ends. If it stays, every downhill branch is.
- **Ties go as above.** A marble only loses a seat to those that are lower, or as low with a smaller number.
- **No pocket or groove holds more than its capacity.**
- **There are always 2,400 marbles,** counting those in the cup. Only a beat, played or taken back, moves one from seat to seat. Only pouring, scooping and carving change how many are in the cup, and carving only tips one in if there's no longer room for it where it was.
- **The seats are those of the present carving,** whatever is carved. Each pocket is one seat, with its own capacity and walls. Each groove is a single file that can be rolled both ways, and there's no other way from seat to seat. The drawing code is given just those grooves and pockets.
- **The crowd and Trace's ghost roll by the same tilt.** That's the loop's next one, or the lean of your hand if you're holding the table. While the motor runs undisturbed, the table is shown at that tilt halfway through the roll.

**Stepping**
- **Step plays exactly one beat, by those same rules,** and leaves nothing gliding. The lean that's shown afterward can be half a beat from that beat's tilt, so a marble may seem to have gone uphill.
- **Back restores what came before the latest beat:** each marble's seat and color, the ghost's seat and the beat's number. It leaves nothing gliding, and doesn't change the carving, the loop or the cup. That stepping on then gives the same table again is only tested.
- **Back remembers the latest 72 beats, and never reaches past a change** to the carving, the loop, a marble's seat or the ghost's. That nothing but a change makes it forget them is only tested.

**The overlay**
- **It matches a lone marble.** For each seat and beat, it finds the route that a real marble would end up repeating from there, with the present carving and loop and the table to itself. The ghost rolls as that marble would.
- **Each route has the right fate:** sticking, clockwise or counterclockwise, by the rule above.
- **The paint, the chevrons and Trace follow those routes.** A seat is marked with the fate of a marble that's set down there now, and as bright exactly if that marble's route passes through it. There are chevrons wherever a circuit gains ground, and nowhere else. Trace names the ghost's fate.

**Saving**
- **A saved table has the carving, the loop, the beat, and each marble's seat and the ghost's. If it opens, those are just what's set out.** All the rules above hold for whatever opens, from any file. Its colors, writing and reading its text, and that it does open are only tested.
- **Nothing is removed from the shelf until you've said yes** to deleting or replacing, and in the second case until the new table is stored. That it's the table you were asked about that goes, and that keeping one writes over no other, are only tested.
- **A table that's marked as unkept work stays so until that same table is marked as kept.** Such work is found to be at risk unless the saved table is recorded as having each of its changes, and never if the two records are the same. Which table a stroke, an Undo or a keep belongs to, that the records are right, and that the browser then asks, are only tested.

**What these proofs leave out**
- They're about seats, and not about what's drawn. That a bead is drawn in its marble's seat, and what color it has after a beat, are only tested.
- Undo, Redo, a pinch that takes back a stroke, and setting out or opening a table each swap the whole table for another. The rules hold for that one too, but that it's the right one is only tested.
- They don't say that the page never hangs or stops with an error. That's proved of laying out the seats and finding the routes. It's also proved that a move of a tool never hangs.

### Only tested
- All of What you see, on the ready-made tables and on generated carvings, pourings and leans.
- That time is turned into the right number of beats, that the lean moves smoothly between their tilts, and that a drawn loop follows the stroke.
- That the lattice's slopes are those of the lean on the screen, and its clockwise is clockwise there.
- The shapes of the hollows, the shapes and directions of the chevrons, the color that each fate gets, and the number of laps in Trace's words.
- That each piece of the four designed tables keeps a crowd going round, and that the ready-made loops never tie two branches.
- What each tool carves, pours or scoops, and that its symmetry is exact. That undoing only goes back in time, whatever is done at once.
- That a table goes on the same way after it's saved, in seats and colors: Pumps and a Surprise for 500 beats, and generated tables bead for bead. Each reason for refusing a file, and the rules for names.
- That stepping matches playing bead for bead, and that Back and then Step gives the same table and the same future, whatever was done in between. That a move of the hand, Undo and Redo leave no beats to take back.
- When the table is saved, which tab's comes back, when the browser asks before you leave, and storage that's full or damaged. Asking is also compared with a plain model, in eight random sessions of two tabs. Storage that's refused outright was only tried by hand.
- Fingers, double clicks, keys, the panels and all that's drawn. That nothing overlaps is measured in 72 windows, by mouse and by touch. The page's tests read pixels from a software GPU, and it hasn't been tried on a real one.

## The code
It's all in site/src.

| Part | Modules |
|-|-|
| The rules, in whole numbers | lattice, track, marbles, route, survey, carving |
| What the claims mean, and their lemmas | rule, laps, seating, laying |
| The toy | toy, rocking, tools, editor (undoing), lone, beads, plane |
| The ready-made tables | patterns, surprise, chisel, layout |
| Saving | saved (the format), names, left (the table that was left), ledger (unkept work), autosave, shelf |
| Drawing | scene, stage, viewport, wood, hollows, glass, overlay, marks |
| The page | app, bench (its state), tabletop, gallery, motor, dial, toolbox, legend, keys, drawer (the shelf's dialog), shield (double clicks), thumbnail |

The page uses Stet's look, icons, tooltips, shortcuts, dialog, toasts, the file button of uploads, extra/undo and extra/gestures, and the rules and buttons of extra/zoomable. It leaves out the `Zoomable` view, since that takes drags for panning where this page carves, and would enlarge the canvas's pixels instead of drawing it afresh. The shelf is a list of pictures in one order, with no columns, so it isn't an extra/data_table. It uses `Storage` directly, since `storage.records` shows a change before it's stored, and a `storage.slot` is the same in every tab.
