# Reviews

## 2027-01-08, after "Stay put" (f72872c)

Two small bugs were found, both in aiming a kick. None was found in the rules, the page's defense, the cup
or saving. Squares are (column, row), counted from 0 at the top left.

### Bugs

Both start here. In a First to 3 on the Doughnut, against a friend, run Jo to (10, 3), kick left to her,
stand firm, and choose "Stay put". Jo has two kicks that score, and a pass right, over the seam, to Fern.
In both, the preview does show the wrong kick first, but a kick can't be taken back.

**1. Clicking the child with the ball kicks it away.**
- Input: click Jo, as one would to pick her. On a touch screen, tap her twice.
- Right answer: no kick. README.md says that a click kicks "toward that place", and the ball's own square
  lies in no direction. None of Jo's kicks comes back to her. Before "Stay put", the same click is harmless.
- What it did: it kicked up left. "Lina intercepts", and the attack was over.

**2. At the field's edge, an arrow key aims the opposite way.**
- Input: with the mouse off the field, move the focus to the field by Shift+Tab. Press Right, and then Enter.
- Right answer: the kick right, to Fern. The cursor is on (0, 3), which is next to the ball across the seam,
  and is that pass's first square. README.md says that the keys point and choose, and that choosing one of
  the eight squares round the ball kicks toward it. Away from an edge, the same two keys do kick right.
- What it did: it kicked left. "Pip intercepts", and the attack was over. A click on (0, 3) of the true field
  does the same, while one on its copy to Jo's right passes to Fern.

### For the owner to decide

These look deliberate, so they aren't counted as bugs.

1. **Should "Stay put" ever be disabled?** The ticket offers it in every attacking turn, but it's disabled in
   the first turn of 198 cup line-ups, such as round 1 of cup 22 on the Doughnut. The model below finds the
   same 198. Allowing it there would force a goal, and drawing them again would change saved and shared cups.
2. **Should a cup stop in the middle of an attack?** In cup 4 on the Klein bottle, let the Blues score in two
   kicks in round 1, and the other six of the first seven attacks fail. Once the Reds have passed twice in the
   last, they can't draw or win, but play goes on with no word of that. README.md allows it. The cup's ticket
   said both that it ends "after" an attack, and that "no move is allowed once its result is certain".
3. **Should the shots stay solid gold while a kick is pointed at?** In the position above, run Gus to (3, 5)
   with the mouse in place of staying put. The advice is "Kick along a gold line", but the only solid line is
   the lost kick toward the pointer. Jo's two shots are just dotted until the pointer finds one or leaves.
4. **Should a match be harder to lose?** "New match" and then "Kick off" replaces one that's under way, with
   no question and no way back. Closing the tab loses it too, as README.md says.

### What was tried

The built site was played in Chromium, by mouse, keys and emulated touch. No real phone, screen reader or
other browser was tried.

- **53 whole matches against a separate model of the rules,** with the gluing, the kind of match and the
  opponent chosen at random. They had 230 goals, 122 reloads, and clicks on all nine fields. Squares, run
  previews, gold lines, kick buttons, cards, results and the joins in replays all agreed. The page made every
  save and took every shot that the model found.
- **All 159,984 cup line-ups,** from a native build of the rules. The model finds each one fair.
- **Doing things twice:** double clicks and taps on "Stand firm" and "Stay put", and holding Enter.
- **Interruptions:** "New match", "Kick off" and "How to play" while the ball rolls, and a replay during the
  page's turn or "Play on". Also leaving the page and coming back.
- **Saves** that were cut short, out of range or 40,001 moves long. Full or blocked storage gives a warning.
- **Odd cup numbers,** such as "+22", "0022", "1e3" and twenty digits.
- **Eight screen sizes.** The buttons fit at both of the ticket's. At 320 by 568, 375 by 553 and 568 by 320,
  a cup's need scrolling.
- **Speed:** the slowest line-up took 85 ms to draw. The Hard page froze the tab for up to 1.1 seconds, in the
  four likeliest to be slow of some 3,000 positions.
