# The Rocking Marble Table

A walnut table rocks through one loop of tilts, over and over, and that's its only motor. Its 2,400 glass marbles roll wherever the carving lets them. The shapes of the grooves do the rest: a zigzag is a pump, a barbed groove is a one-way street, and two small pockets divide what comes out of a large one.

    stet run     # serves it at http://127.0.0.1:8080, for a browser that has WebGPU
    stet prove   # proves the claims
    stet test    # runs the tests

## What you can do
- **Choose a table.** There are four designs, a random one and a blank.
- **Draw the tilts** on the dial. The table follows your hand, and when you let go the motor repeats what you drew. Or choose a loop, reverse it (R), pause it (P) or change its speed.
- **Carve** grooves, dig **pockets** that hold from 2 to 12 marbles, and **fill** them in again, with up to sixfold symmetry. **Pour** marbles from the cup, and **scoop** them back. The keys 1 to 6 choose a tool, and Ctrl+Z undoes.
- **Read the overlay** (O). A seat is green if a lone marble that was set down there now would end up circulating clockwise, violet if counterclockwise, and red if it would stick. Chevrons run along each circuit in its color, and a groove that two opposite circuits share has both. **Trace** drops such a marble, as a ghost that passes through the crowd.
- **Zoom** with the wheel or two fingers, and move around with the right button.

Nothing is saved when the page is closed.

## The rules
The carving is a network of *seats*. A seat in a groove holds one marble, and a pocket holds more. A *lap* of the loop has 72 *beats*, each with a tilt, and in each beat a marble may roll on by one seat. The lowest go first, so a row of them moves as one. Only the direction of a tilt matters, and not how far the table leans.

Two pockets look open to each other exactly when a groove joins them. If none does, there's at least half a bead of wood between them, and their beads keep to their own sides of it. A large pocket is flattened to leave room for that wall, so one that's full and walled on most sides shows its beads overlapping a little.

A lone marble always ends up repeating some route. It *sticks* if that route goes back along each groove as often as it goes forward, and otherwise it *circulates*, clockwise or counterclockwise. Where a route goes round in both directions, as a figure of eight does, the direction that encloses more area over the whole route wins. If the two are equal, it's called clockwise. A crowd can do what a lone marble can't, and in the first table it shoves its way around the red rings.

### Proved
These hold for every track, tilt and arrangement of marbles. Other modules can only move a marble through marbles.stet.
- **No marble rolls uphill.** None ends a beat higher than it began, under that beat's tilt.
- **A marble takes the steepest branch with room.** It only rolls down a groove from its own seat, and each steeper branch is full when the beat ends. If it stays, every downhill branch is.
- **No pocket or groove holds more than its capacity.**
- **There are always 2,400 marbles,** counting those in the seats and in the cup. Carving leaves each where it is, or tips it into the cup.
- **The overlay's survey matches a lone marble.** For each seat and beat, the route that it gives is one that a lone marble really reaches from there and then repeats, and it's marked as sticking exactly when it does. That lone marble moves just as a real one does when it has the table to itself. The survey is always of the present track and loop.
- **The survey names each circuit for the way that it goes round,** by the rule above, wherever on the table it lies.

The proofs are about calls that return. In particular, that the survey finishes is only argued in a comment, and tested.

### Only tested
- That the seats are laid out as the grooves and pockets say, and that carving only tips out the marbles that no longer fit.
- That the motor plays its tilts in order, and that a drawn loop follows the stroke.
- How the survey is turned into paint, chevrons and Trace's words, and that its clockwise is clockwise on the screen.
- That each piece of the four designed tables keeps a crowd going round.
- The tools, and all that's drawn, including the walls between pockets and how beads keep off them. The page's tests read pixels from a software GPU, and it hasn't been tried on a real one. Where a bead lies inside its pocket is only for show, and there it may be nudged any way.

## The code
It's all in site/src.

| Part | Modules |
|-|-|
| The rules, in whole numbers | lattice, track, marbles, rule, route, survey, carving |
| The toy | toy, rocking, tools, lone, beads, plane |
| The ready-made tables | patterns, surprise, chisel, layout |
| Drawing | scene, stage, viewport, wood, hollows, glass, overlay, marks |
| The page | app, bench (its state), tabletop, gallery, motor, dial, toolbox, legend, keys |

The page uses Stet's look, icons, tooltips, shortcuts, extra/undo and extra/gestures, and the rules and buttons of extra/zoomable. It leaves out the `Zoomable` view, since that takes drags for panning where this page carves, and would enlarge the canvas's pixels instead of drawing it afresh.
