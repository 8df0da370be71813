# Reviews

## 2027-01-09, at 1a25ad4
I tried the page in Chromium, with a software GPU, and in page tests that aren't committed.
- **The rules held.** On 15 random full-size tables, a third of them with loops full of ties, 92 Steps matched a separate model written from README.md, seat for seat, and so did Trace's forecast. A lap of Back, a reload and a lap of Steps gave the same files again, colors included.
- **Nothing went wrong with** cut, odd and hostile files, 150 Surprises saved and opened again, the keys with the focus in a slider or the shelf, or letting go of a drag over a panel. On the largest carving a move of Fill took under 0.2 s.
- **Two tabs, with Undo, Redo, keeping and reloading,** gave the first three bugs.
- I didn't try a real GPU or phone, Safari or Firefox.

"The mill" is TICKET.md's: made on Blank, paused at beat 0, and never kept or downloaded.

### Bugs, worst first
1. **After an Undo or a Redo, keeping another table lets unkept work be lost without a question.**
   - *Input:* Make the mill. Choose Streets, press Undo and then Redo, and keep Streets. Choose Wheels in a second tab, and reload the first.
   - *Right:* The browser asks, since the mill was never kept or downloaded (TICKET.md). README.md says that "keeping that other table doesn't count", and without the Undo and Redo it does ask.
   - *Seen:* It doesn't ask. Wheels opens, and the mill is gone. Streets, Dividers and one Undo do the same, and so does downloading in place of keeping.
   - *It can happen with the mill in plain view:* Make it and reload. Choose Streets, Undo, Redo, keep Streets, and Undo again to have the mill. Choose Wheels in a second tab, and reload the first. Again it doesn't ask.
2. **A tab that shows unkept work doesn't ask, if another tab reached a different table by Redo.**
   - *Input:* Make the mill, choose Wheels, and Undo. Open a second tab, which shows the mill. Press Redo in the first, and reload it. Then reload the second, which has the only mill that's left.
   - *Right:* The second asks, since the page would reopen with the other tab's Wheels. README.md only excuses it "while another carries on with that same table".
   - *Seen:* Neither tab asks. Both show Wheels, and the mill is gone.
3. **A tab that only steps or plays replaces the table that another tab changed last.**
   - *Input:* Make the mill. Open a second tab, press Step four times there, and close it. Reload the first, which still says "Beat 0 of 72".
   - *Right:* Beat 0, with all three marbles in the pocket. README.md says that the page reopens with the table "that you changed last", as you left it, and that pausing, stepping and letting the motor run aren't changes.
   - *Seen:* With no question, it opens at beat 4, with the marbles in [13, 4], [16, 1] and [12, 4]. Back and Undo are disabled, so the way they were set up is lost. If the second tab plays for a second instead, the first comes back playing, at that tab's beat.
4. **In a short window, Trace's forecast covers Zoom in.**
   - *Input:* Make the mill in a window of 800 × 504 or 932 × 490.
   - *Right:* The button can be seen and clicked.
   - *Seen:* It's under the legend's panel, which takes the click. At 1280 × 551 it's clear.

### For the owner to decide
Each of these was seen, and README.md allows it or doesn't say.
- **Should the browser ask in more cases?** The mill is lost without a word in each of these:
  - With one tab, choose Wheels and reload.
  - Close its tab, and press Reverse in a tab that was open from before.
  - Choose Streets, draw a loop, and keep that. Choose Wheels in a second tab, and reload the first. Only the latest work is guarded, though TICKET.md doesn't say "latest".
  - Keep it, and delete it from the shelf. Choose Wheels in a second tab, and reload the first.
- **Is choosing a ready-made loop a change to kept work?** Keep the mill, choose Orbit, and choose Wheels in a second tab. Reloading the first doesn't ask. TICKET.md says "since I last changed it", and README.md "since you last added to it".
- **Is 20 steps enough for Undo?** After 21 presses of Surprise, the mill can't be had back. Neither the page nor README.md gives that limit.
- **Should Step show the tilt that it played?** The dial and the table can be half a beat from it. Pause, choose Pumps and press Step 12 times. On the last, 380 marbles go slightly uphill by the bob, as it stands both before and after. On the mill's first Step, they roll to a bob that's dead level.
- **Should the ghost hide the bead in its seat?** After four Steps the mill shows two jade beads of its three, though Step is meant to let you count them.
- **Should stepped beads stay apart after a reload?** Join two pockets of 12, pour 12 marbles into the western one, and take 37 Steps under Eight. They lie apart, but after a reload some are half under others.
- **Should Undo take away a kept name?** Keep the mill as "Mill" and undo one stroke, and it downloads as "Untitled.json".
