# Reviews

## 2027-01-08, a second look (2eeae5e)

This looked where the review below didn't, and found four more small bugs. The code hasn't changed since
that review, so its two bugs and four questions are still open. Squares are (column, row), counted from 0.

### Bugs

The first three start here. In a First to 3 on the Doughnut, against a friend, run Jo to (10, 3), kick left
to her, and stand firm.

**1. The browser's Back button can bring back an older match, which then replaces the newer one.**
- Input: in the same tab, open the page by a second address, such as `/index.html` or `/?again`. The match
  goes on there. Stay put and score up right. Press Back, choose "Stay put", and reload.
- Right answer: the score is still 1–0. README.md says that a match outlasts a reload, and the tab's saved
  match still had the goal after Back.
- What it did: Back showed 0–0, with Jo yet to shoot, and no warning. The next move saved over the goal, which
  was gone after the reload. Forward showed 1–0 again, but only until a reload.
- Coming to the same address again by way of another page of the same site does it too. By way of another
  site, Back also showed the older match, but the newer one wasn't lost.

**2. A click right on a diagonal gold line can kick the ball away.**
- Input: choose "Stay put". Click the gold line midway between its arrowheads on (4, 1) and (5, 2), where
  it passes the squares' corner. In a window of 1280 by 800, that's pixel (438, 323), which is on the line.
- Right answer: a goal. README.md says to click "a gold line", and the advice is to kick along one.
- What it did: it kicked left, and "Pip intercepts". Of eight such corners on Jo's two lines, four lost the
  ball. At 360 by 740, 10 of 40 taps that were 4 pixels to one side of the line didn't find the shot. The
  preview does show the wrong kick first.

**3. With a mouse, "Stay put" often hides the shots that it was chosen for.**
- Input: click the left or right third of "Stay put", and leave the mouse still.
- Right answer: "After 'Stay put' there are two gold lines", as in the ticket's case 2.
- What it did: there was no solid gold line, and the shots were only dotted. After a click on the left, it drew
  a lost kick and said "This kick is intercepted by Pip.", beside the advice "Jo can score. Kick along a gold
  line." A click in the middle, a tap and the keys all gave two lines. This is like question 3 below, but
  here the player hasn't pointed at the field or at any kick.

**4. On an upright phone, a long replay can hide its own goal.**
- Input: at 360 by 740, start a First to 3 on the Sideways Klein, against a friend, with the Blues always
  standing firm. Run Jo to (1, 0) and kick up right, Jo to (0, 3) and down left, Jo to (0, 2) and up left, and
  Gus to (2, 2) and down left, which scores.
- Right answer: the unrolled shot is seen going in. SPEC.md says that each goal replays unrolled.
- What it did: the end of the shot, the ball and both coats were behind the small picture "On the true field",
  which can't be moved. It's the same at 390 by 844, but not at 800 by 380. It's rare: by a model of the
  layout, it happens in 12 of 2,469 different random goals.

### For the owner to decide

1. **Should a coat count as the goal?** After "Stay put" above, a click between the coats scores. One on
   either coat kicks toward it, and "Lina intercepts". SPEC.md calls the goal "a pair of coats".
2. **Should a second tap somewhere else make the kick?** There, tap Gus, whom no pass reaches, and then Lina.
   Both mean "left", so the tap on Lina confirms the first and loses the ball, though she was tapped just once.

### What was tried

The built site was played in Chromium, by mouse, keys and emulated touch. No real phone, screen reader or
other browser was tried. These showed no other fault:

- **Saves from older builds:** 36 matches, 12 of them cups, were played in the builds from before the cup and
  before "Stay put". Each loaded in today's with the same children, kicks, score, card and goals.
- **150 replays at five screen sizes,** including the widest and tallest of 3,000 random goals.
- **The keys alone,** from the setup to a goal and the next attack.
- **Reduced motion,** with double clicks and taps on the kicks and "Go back", and Enter held through a goal.
- **Dark mode, forced colors and a 640 by 400 window.** Forced colors blank three of the key's four samples.
  With text half as large again, a phone has to scroll both ways.
- **A tab frozen in the middle of a kick,** which went on when it woke.
- **A processor four times slower.** In eight cups, the Hard page's first turn froze the tab for 0.2 to 1.5
  seconds.

## 2027-01-08, after "Stay put" (f72872c)

Two small bugs were found, both in aiming a kick. None was found in the rules, the page's defense, the cup
or saving. Squares are (column, row), counted from 0 at the top left.

### Bugs

Both start here. In a First to 3 on the Doughnut, against a friend, run Jo to (10, 3), kick left to her,
stand firm, and choose "Stay put". Jo has two kicks that score, and a pass right, over the seam, to Fern.
In both, the preview does show the wrong kick first, but a kick can't be taken back.

**1. Clicking the child with the ball kicks it away.**
- Input: click Jo, as one would to pick her. On a touch screen, tap her twice.
- Right answer: no kick. README.md says that a click kicks "toward that place", and the ball's own square
  lies in no direction. None of Jo's kicks comes back to her. Before "Stay put", the same click is harmless.
- What it did: it kicked up left. "Lina intercepts", and the attack was over.

**2. At the field's edge, an arrow key aims the opposite way.**
- Input: with the mouse off the field, move the focus to the field by Shift+Tab. Press Right, and then Enter.
- Right answer: the kick right, to Fern. The cursor is on (0, 3), which is next to the ball across the seam,
  and is that pass's first square. README.md says that the keys point and choose, and that choosing one of
  the eight squares round the ball kicks toward it. Away from an edge, the same two keys do kick right.
- What it did: it kicked left. "Pip intercepts", and the attack was over. A click on (0, 3) of the true field
  does the same, while one on its copy to Jo's right passes to Fern.

### For the owner to decide

These look deliberate, so they aren't counted as bugs.

1. **Should "Stay put" ever be disabled?** The ticket offers it in every attacking turn, but it's disabled in
   the first turn of 198 cup line-ups, such as round 1 of cup 22 on the Doughnut. The model below finds the
   same 198. Allowing it there would force a goal, and drawing them again would change saved and shared cups.
2. **Should a cup stop in the middle of an attack?** In cup 4 on the Klein bottle, let the Blues score in two
   kicks in round 1, and the other six of the first seven attacks fail. Once the Reds have passed twice in the
   last, they can't draw or win, but play goes on with no word of that. README.md allows it. The cup's ticket
   said both that it ends "after" an attack, and that "no move is allowed once its result is certain".
3. **Should the shots stay solid gold while a kick is pointed at?** In the position above, run Gus to (3, 5)
   with the mouse in place of staying put. The advice is "Kick along a gold line", but the only solid line is
   the lost kick toward the pointer. Jo's two shots are just dotted until the pointer finds one or leaves.
4. **Should a match be harder to lose?** "New match" and then "Kick off" replaces one that's under way, with
   no question and no way back. Closing the tab loses it too, as README.md says.

### What was tried

The built site was played in Chromium, by mouse, keys and emulated touch. No real phone, screen reader or
other browser was tried.

- **53 whole matches against a separate model of the rules,** with the gluing, the kind of match and the
  opponent chosen at random. They had 230 goals, 122 reloads, and clicks on all nine fields. Squares, run
  previews, gold lines, kick buttons, cards, results and the joins in replays all agreed. The page made every
  save and took every shot that the model found.
- **All 159,984 cup line-ups,** from a native build of the rules. The model finds each one fair.
- **Doing things twice:** double clicks and taps on "Stand firm" and "Stay put", and holding Enter.
- **Interruptions:** "New match", "Kick off" and "How to play" while the ball rolls, and a replay during the
  page's turn or "Play on". Also leaving the page and coming back.
- **Saves** that were cut short, out of range or 40,001 moves long. Full or blocked storage gives a warning.
- **Odd cup numbers,** such as "+22", "0022", "1e3" and twenty digits.
- **Eight screen sizes.** The buttons fit at both of the ticket's. At 320 by 568, 375 by 553 and 568 by 320,
  a cup's need scrolling.
- **Speed:** the slowest line-up took 85 ms to draw. The Hard page froze the tab for up to 1.1 seconds, in the
  four likeliest to be slow of some 3,000 positions.
