# Reviews
The bugs below have since been fixed, apart from the first review's third, which README.md now gives as a limit.

## 2027-01-09, at 1a25ad4
I tried the page in Chromium, with a software GPU, and in page tests that aren't committed.
- **The rules held.** On 15 random full-size tables, a third of them with loops full of ties, 92 Steps matched a separate model written from README.md, seat for seat, and so did Trace's forecast. A lap of Back, a reload and a lap of Steps gave the same files again, colors included.
- **Nothing went wrong with** cut, odd and hostile files, 150 Surprises saved and opened again, the keys with the focus in a slider or the shelf, or letting go of a drag over a panel. On the largest carving a move of Fill took under 0.2 s.
- **Two tabs, with Undo, Redo, keeping and reloading,** gave the first three bugs.
- I didn't try a real GPU or phone, Safari or Firefox.

"The mill" is TICKET.md's: made on Blank, paused at beat 0, and never kept or downloaded.

### Bugs, worst first
1. **After an Undo or a Redo, keeping another table lets unkept work be lost without a question.**
   - *Input:* Make the mill. Choose Streets, press Undo and then Redo, and keep Streets. Choose Wheels in a second tab, and reload the first.
   - *Right:* The browser asks, since the mill was never kept or downloaded (TICKET.md). README.md says that "keeping that other table doesn't count", and without the Undo and Redo it does ask.
   - *Seen:* It doesn't ask. Wheels opens, and the mill is gone. Streets, Dividers and one Undo do the same, and so does downloading in place of keeping.
   - *It can happen with the mill in plain view:* Make it and reload. Choose Streets, Undo, Redo, keep Streets, and Undo again to have the mill. Choose Wheels in a second tab, and reload the first. Again it doesn't ask.
2. **A tab that shows unkept work doesn't ask, if another tab reached a different table by Redo.**
   - *Input:* Make the mill, choose Wheels, and Undo. Open a second tab, which shows the mill. Press Redo in the first, and reload it. Then reload the second, which has the only mill that's left.
   - *Right:* The second asks, since the page would reopen with the other tab's Wheels. README.md only excuses it "while another carries on with that same table".
   - *Seen:* Neither tab asks. Both show Wheels, and the mill is gone.
3. **A tab that only steps or plays replaces the table that another tab changed last.**
   - *Input:* Make the mill. Open a second tab, press Step four times there, and close it. Reload the first, which still says "Beat 0 of 72".
   - *Right:* Beat 0, with all three marbles in the pocket. README.md says that the page reopens with the table "that you changed last", as you left it, and that pausing, stepping and letting the motor run aren't changes.
   - *Seen:* With no question, it opens at beat 4, with the marbles in [13, 4], [16, 1] and [12, 4]. Back and Undo are disabled, so the way they were set up is lost. If the second tab plays for a second instead, the first comes back playing, at that tab's beat.
4. **In a short window, Trace's forecast covers Zoom in.**
   - *Input:* Make the mill in a window of 800 × 504 or 932 × 490.
   - *Right:* The button can be seen and clicked.
   - *Seen:* It's under the legend's panel, which takes the click. At 1280 × 551 it's clear.

### For the owner to decide
Each of these was seen, and README.md allows it or doesn't say.
- **Should the browser ask in more cases?** The mill is lost without a word in each of these:
  - With one tab, choose Wheels and reload.
  - Close its tab, and press Reverse in a tab that was open from before.
  - Choose Streets, draw a loop, and keep that. Choose Wheels in a second tab, and reload the first. Only the latest work is guarded, though TICKET.md doesn't say "latest".
  - Keep it, and delete it from the shelf. Choose Wheels in a second tab, and reload the first.
- **Is choosing a ready-made loop a change to kept work?** Keep the mill, choose Orbit, and choose Wheels in a second tab. Reloading the first doesn't ask. TICKET.md says "since I last changed it", and README.md "since you last added to it".
- **Is 20 steps enough for Undo?** After 21 presses of Surprise, the mill can't be had back. Neither the page nor README.md gives that limit.
- **Should Step show the tilt that it played?** The dial and the table can be half a beat from it. Pause, choose Pumps and press Step 12 times. On the last, 380 marbles go slightly uphill by the bob, as it stands both before and after. On the mill's first Step, they roll to a bob that's dead level.
- **Should the ghost hide the bead in its seat?** After four Steps the mill shows two jade beads of its three, though Step is meant to let you count them.
- **Should stepped beads stay apart after a reload?** Join two pockets of 12, pour 12 marbles into the western one, and take 37 Steps under Eight. They lie apart, but after a reload some are half under others.
- **Should Undo take away a kept name?** Keep the mill as "Mill" and undo one stroke, and it downloads as "Untitled.json".

## 2027-01-09, at fbd9a6b
This looks where the review above didn't, and leaves its findings as they are. I drove the built page in headless Chromium, with a software GPU, by mouse, keys and emulated fingers.
- **A tab that's never been clicked, double clicks, short drags and tablets** gave the four bugs.
- **Nothing went wrong with** restarting the browser, coming back by its Back button, storage that really filled up and then had room, opening one file twice, names with slashes or markup, a French keyboard or Caps Lock, or seven full pockets with walls between them. Neither a double tap on Delete nor holding Enter on a taken name cost a kept table.
- **Memory and time.** Two minutes at full speed leaked nothing. With every groove carved, under four loops, a tap of Fill took at most 0.4 s, and Undo's 20 steps brought the page to at most 450 MB.
- **In 25 windows,** from 280 to 3440 wide, no button was covered but Zoom in, as above. The panels scroll sideways in a narrow window that's wider than it's tall, such as 500 × 400.
- I didn't check the rolling rules again, or try a real GPU or phone, Safari or Firefox.

"The mill" is as above.

### Bugs, worst first
1. **Unkept work that the page reopened with is lost without a question, unless that tab has been clicked since.**
   - *Input:* Make the mill, and reload. Don't click or type in that tab. Choose Wheels in a second tab, and reload the first.
   - *Right:* The mill isn't lost without a word. README.md says that "work that the page reopened with is still your own", and that the browser then asks.
   - *Seen:* It doesn't ask. Wheels opens, Undo is disabled, and the mill is gone. It's the same if the mill came back after a restart of the browser, and its tab is only zoomed with the wheel and then closed. After one click on Overlay in a reopened tab, it does ask.
2. **A double click on a kept table opens it, and then uses the tool on it.**
   - *Input:* At 1280 × 720, keep the mill as "Mill", choose Wheels and reload, which leaves Carve and ×3 chosen. Open the shelf, and double-click "Mill". I tried gaps from 0.08 to 0.3 s.
   - *Right:* The mill as it was kept, with 4 grooves. Both clicks were meant for the shelf, and README.md says that an opened table "goes on exactly as the original would have".
   - *Seen:* It has 7 grooves, under the caption "Mill", and is saved so. With Scoop chosen, a kept Pumps opened with 2,061 marbles of its 2,084. A double click on Close cut 3 grooves in Wheels. The shelf's own copy is unharmed, but on a full table the change is easy to miss.
3. **On a phone, a drag from one dot to the next can cut a groove in another direction.**
   - *Input:* At 390 × 844, where dots are 11 pixels apart, choose Blank, ×1 and Pause. Put a finger 1 pixel below the middle dot, drag it 9 pixels east, and lift it.
   - *Right:* The groove from [0, 0] to [1, 0], since Carve says "Drag from dot to dot to cut a groove". A mouse at 1280 × 720 cuts the right one after just 0.6 of the way.
   - *Seen:* It cuts southeast, from [0, 0] to [0, 1]. At 320 × 568, exact drags from the middle to each of its six neighbors all cut the same groove, to the northwest.
4. **On a tablet that's held sideways, Reverse is drawn over the beat and the dial's heading.**
   - *Input:* Open the page on a touch screen of 1180 × 820, 1024 × 768 or 962 × 601.
   - *Right:* "Draw the tilts", "Beat 3 of 72" and the button lie apart, as they do with a mouse at 1280 × 720.
   - *Seen:* The arrows run through the "72" and the heading, and the button is what lies under a finger there.

### For the owner to decide
Each of these was seen, and README.md allows it or doesn't say.
- **Should a download that never arrives count as keeping the work?** Have the browser refuse the mill's download, choose Wheels in a second tab, and reload the first. It doesn't ask, and there's neither a file nor a mill. Headless Chromium also canceled the download for an allowed name of 40 × "क्षि", or of 40 family emoji, and one with a window may ask for another name.
- **Should a click of Pour give just one marble?** Clicks of 0.06, 0.1 and 0.15 s poured 2, 3 and 5, so it's hard to set out an exact number, as the mill needs.
