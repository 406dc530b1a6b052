# Football Without Touchlines

This is a web page for turn-based football, three children a side, on a field whose edges join up. A
ball that leaves by one edge comes back by the opposite one, sometimes mirrored. You choose how the
edges are glued, and then play the Reds against a friend or against the page. Faint copies of the field
show the long way round, and each goal replays unrolled into straight lines.

## Score a first goal

The page is HTML and SVG, written in Stet. With Stet and Node 22.15 or later, run this and then open the
address that it prints:

    stet run --watch

1. Choose "Sideways Klein" and "A friend", and then "Kick off". Fern has the ball for the Reds.
2. Choose "Stay put", so that nobody runs. Eight buttons appear, one for each way to kick.
3. Choose the arrow down, which says "to Jo". The ball leaves at the bottom left, and comes back at the top
   right. The page says "Jo has 1 shot. Get a defender on or beside each gold line."
4. The Blues could now move to block it. Choose "Stand firm" for them instead.
5. Choose "Stay put" again, and then the arrow up and left, which says "goal!".

The heading is "Jo scores!", and the replay says "2 kicks, 2 seams, 10 squares".

## What is proved, and what is only tested

Stet proves the rules of play for every position: where a child may run, how the ball crosses a seam and
where it stops, whose turn it is, and who has won. It proves that the page makes a save whenever one would
stop the next turn from scoring, that a cup's line-ups are fair, and that the shots chosen to be shown and
counted are the ones that can be taken. Each rule below says just how far its proof goes, and these gaps
apply to them all:

- It's only tested that a click or a button makes the move that it stands for and no other, that the
  screen shows what was chosen, and that a reload brings back the same match. Anything drawn or said that
  isn't called proved below is only tested too.
- The field's size, the squares of the goal and the box, the tables of directions, gluings and teams, and
  the numbers in the rules are taken as given, and only tested.
- A proof says that an answer is right, if one comes. Only a kick is proved never to hang or stop with an
  error. Some things are checked as the page runs, such as that a line-up puts everyone where they may
  stand, that a previewed run is allowed, and that the page has some run to make.

These commands run the checks:

    stet prove --thorough              # proves the claims
    stet test --thorough --scripts     # runs the tests, and needs Chromium
    stet review --guards               # lists what's checked as the page runs

## The rules

Squares are (column, row), from 0 at the top left.

### The field

The edges are glued as a Doughnut, a Klein bottle either way round, or a Cross-cap, and two glued edges
make a *seam*. A field with no ends has none to defend, so both teams attack one goal, a pair of coats.
Every child has one true square, however many copies are drawn.

- It's proved that nobody shares a square or stands in the box round the goal (position.stet), and that
  each square appears once in each copy (field.stet). A straight line over the copies visits the same
  squares as a ball that's wrapped or mirrored at each seam (seams.stet), and no move changes the gluing.
- It's only tested that each button chooses the gluing that it names, and that the seams' arrows and all
  the copies, including a replay's further ones, are drawn with the right flips.

### A turn

1. **The attackers move one child,** up to 4 steps along the rows and columns, to a free square outside
   the box. Nobody runs with the ball. They may "Stay put" instead, which moves nobody and uses no kick.
   Until the kick, "Undo run" or "Go back" leaves the match exactly as it was.
2. **They make one straight kick,** which rolls up to 12 squares in one of eight directions, and stops at
   the first thing in its way. A defender intercepts it on their own square or the four beside it, even
   across a seam. Otherwise an attacker receives it, even the kicker, or it stops on a coat or runs out.
   Between the coats, from either side, it's a goal for the kicker's team.
3. **If it was received and a kick is left, the defenders place one child,** by the same kind of run, or
   stand firm.

An attack has four kicks at most, since a safe pass can nearly always be found. When it ends, everyone
lines up again. In a **First to 3**, the teams attack by turns, with the Reds first, and the match stops
when one of them has three goals.

- All of that is proved, and so is that nothing is allowed out of turn, and that a move which isn't allowed
  changes nothing (position.stet, field.stet, pass.stet, game.stet).
- It's only tested that no line-up of a First to 3 gives a shot at once.

### Shots and gold lines

A *line to the goal* is a kick that has nothing in its way but teammates. It's a *shot* if it would score
after one allowed run by a teammate, which includes every kick that would score with nobody running. A
*decoy* is a line that has both teammates in its way, so it isn't a shot. For either team, only shots are
drawn as solid gold lines or counted, and none is offered that the attack has no kick left to take.

| When | The gold lines are |
|-|-|
| A child is to be moved, and no run is pointed at | The shots of the child with the ball |
| A defender's run is pointed at | The shots that it would leave |
| An attacker's run is pointed at | The kicks that would then score. If there are none, they're the runner's own shots, so long as a pass reaches them and there's a kick to spare |
| It's time to kick | All the kicks that would score. One that's pointed at shows alone, and any other kick that's pointed at is drawn and described as well |

The last count in a run's words is the number of gold lines, and with no count there are none. If no kick
would score after an attacker's run, any pass to the runner is drawn in white, and with a kick to spare the
words tell of it. If that run gives up a shot, they begin with a warning: "With Gus here, Jo has no shot."
When the attackers are to move a child, the advice is to stay put just if that's allowed and a kick would
then score.

With one kick left, every square that a runner can reach has the small dot, and pointing at a kick that
would be received says that it ends the attack.

- It's proved that each shot has one line, which goes its way and ends where the ball would (threats.stet).
  The table's lines are proved, and so are the last count in a run's words, and that each gold line in the
  last turn can score in that turn (chalk.stet, game/offers.stet).
- The warning, the advice to stay put, and the numbers of shots that a defender is told of or that a runner
  "would have" are proved too (commentary.stet).
- The white pass, the dots, the words for a kick, the rest of the wording, how a number is put into words,
  and that the words fit on a phone are only tested.

### Pointing and aiming

Click a child, then a square, and then a teammate, a gold line or the goal. Any copy of those will do.
Pointing shows what a click would do. On a touch screen, one tap shows a move, and a second tap anywhere
that means the same move makes it. On the field, the arrow keys point, and Enter or Space chooses. While the
mouse rests on a kick's button, the keys start from the ball.

At the kick, a place within a third of a square of any copy of a gold line counts as the nearest square
that the shot rolls over, unless it's on the ball's square or a copy of that. A square then has the first
of these meanings that fits:

1. The ball's true square makes no kick, even where one would come back to the kicker.
2. Each of the eight squares round the ball means the kick that way, and so does the rest of the straight
   lane of a kick that scores or is received. But a lane that only comes back to the kicker gives way to 4.
3. Any copy of a gold line, of the goal or of a child whom a pass reaches, including the kicker, means the
   shortest kick that gets there.
4. A true square that touches the ball's across a seam, by a side or a corner, kicks over that seam. Where
   two kicks start on it, it means one of them.
5. Anywhere else kicks toward that place. That includes a coat, which isn't the goal when aiming.

- It's proved that any copy of a square can only pick the child on it, or run to it, and that once a child
  is picked no allowed run is refused (intent.stet).
- It's proved that every square but the ball's own means a kick, and that the eight round the ball, one
  arrow key from it and the place that a kick's button points at each aim their own way. A true square that
  touches the ball's means a kick that starts there, or else one that rolls over it to score or to reach a
  teammate (aiming/choice.stet, arrow_keys.stet).
- The rest is only tested. That includes finding the square under the pointer, that a click does pick a
  child, which places count as on a gold line, that a click, a tap or Enter makes the kick that's shown, and
  that pointing at a teammate, a gold line or the goal finds a kick that gets there.

### The page as an opponent

The page checks wrapped shots as thoroughly as direct ones. If it can't close every line to the goal, it
would rather leave a decoy. Its skill changes only how it attacks, and it always attacks with a run.

- It's proved that its list of lines has every kick that could score in the next turn, after any run or
  none, however many seams the ball crosses (threats.stet, room.stet).
- It's proved that if any placement would keep the next turn from scoring, the one that it chooses at every
  skill does. No placement that's as safe leaves fewer lines, decoys included. That says nothing of later
  turns (defense.stet, opponent.stet).
- It's proved that until the match is over it chooses an allowed move, never stays put, and scores in this
  turn if it can. When the Hard page judges that no defender can stop the next turn from scoring, it's right
  (opponent.stet). It plays no move but the one that it chose, though that proof relies on Stet's
  experimental model of a page (session.stet).
- It's only tested that it takes its turn and is given the match as it stands, and so are its other choices
  in attack, such as that the Hard page finds a pass that forces a goal. It breaks the remaining ties between
  placements by a rule of thumb.

### A cup's line-ups

The other kind of match is a **cup** of four rounds. In each, both teams attack once from the same line-up,
with their places swapped. The Reds go first in rounds 1 and 3, and the Blues in 2 and 4.

A cup's number, from 1 to 9999, and its gluing decide its four line-ups, which each have the ball on a
different square. Two defenders stand on (4, 3) and (8, 3), and the other four children may be anywhere, so
long as the line-up is *fair* for both teams:

- The child with the ball has no shot.
- Some first run and kick gives the receiver a shot.
- Whatever the first run and kick, the defenders can still keep the second kick from scoring.

In a few line-ups, staying put and passing would leave the defenders no save. There, and nowhere else,
"Stay put" is disabled for both teams' first turn, and a note says why. That's 198 of the 159,984 line-ups,
such as round 1 of cup 22 on the Doughnut. They aren't drawn again, since a saved or shared cup has to keep
its line-ups.

- The order of attacks and those rules about line-ups and staying put are proved, and no move changes a
  cup's number. So no first kick scores, with a run or without, and the second can always be saved (cup.stet,
  game/cup_match.stet). As each attack starts, line-ups are drawn until one passes a check, which is proved
  to pass just the fair ones (fairness.stet).
- It's only tested that a fair line-up is always found and that they vary widely, on cups 1 to 100 under
  each gluing. The 198 were counted outside the tests, by drawing all 9999. The note, and reading the number
  that's typed, are only tested too.

### Winning a cup

Most goals wins. If goals are level, the team whose goals took fewer kicks in all wins, and if kicks are
level too it's a draw. A goal takes every kick of its attack, and a failed attack counts for nothing.

The cup ends after the first attack that makes the winner certain: the other team would lose even if it
scored with the second kick of every attack that it has left, and the leader never scored again. An attack
that has begun is played to its end, even once it can't change the result.

The card shows each goal's kicks, a cross for each failed attack, and each team's total of kicks. An attack's
cell stays marked as the current one until "Play on". On a phone, upright or sideways, the card shows together
with the field and the move's buttons.

- It's proved that the card gets the right mark as an attack ends, and only then, that its goals are the
  score, and that no goal takes fewer than two kicks. "Play on" is allowed after an attack just if the card
  has no result, and no move is allowed once it has one (game.stet, game/).
- It's proved that a full card is decided as above, and that any other has a result just if every way of
  filling it in gives that same result (card.stet).
- The heading, drawing the card, its words for a screen reader, and that it fits on a phone are only tested.

### Lanes and replays

Each of the eight kicks has a dotted lane, which is marked where the ball would stop. If that's beyond the
nine fields that are drawn, the mark is on the true square. One on a copy may need "See all copies" to be
seen. No child hides a cross, since on their square it's on a dark disc by their foot.

A goal replays with all of its attack's passes, in order. Each is a straight line over copies of the squares
that the real pass crossed. The first starts on the true field, and each of the others where the last ended.

- The place for each mark (drawing/trails.stet) and the lines of a replay (game.stet, unroll.stet) are proved.
- Drawing the lanes, the marks, those lines and the same passes on the true field is only tested. So are that
  no cross is hidden, and that a replay shows each child on just one square of a field.

### Keeping a match

Each tab has its own match, which outlasts a reload, even in the middle of a move, but not the closing of the
tab. A cup is under way from its kick-off, so a reload before the first move doesn't lose its number. If the
page has been opened more than once in a tab, Back and Forward show that tab's latest match, even by way of
another site, so they don't cost a move that was made. All of this is only tested, and has the limits below.

## Known limits

- Stet's pages are experimental, and this one has only been tried in Chromium, with emulated touch.
- If the browser won't store a move, the page warns of it, and the move is lost when the page is next loaded.
- If the tab went to another site between two openings, and before that also to some other page of the game's
  own site, Chromium can keep two copies of the tab's storage. Back then shows the older match, even after a
  reload, and moves made there aren't part of the newer one. Forward still finds the newer one.
- Going back by way of another site relies on the browser dropping an older page that's sent a message, as
  Chromium does. One that kept that page, with its own copy of the storage, would show the older match too.
- "New match" and then "Kick off" replaces a match that's under way, without asking.
- On an upright phone, the small picture "On the true field" can hide the end of a long replay. On the
  smallest screens, such as 320 by 568, a cup's buttons need scrolling.
- Forced colors blank three of the key's four samples.
- The Hard page can freeze the tab for a second or so while it chooses an attack.

## The code

| In site/src | What it has |
|-|-|
| rules/ | The game, the cup and the opponent, with no vars or views. Start with game.stet, which follows one turn |
| rules/game/ | What a First to 3 and a cup each add to a turn, the shots on offer, and the order of play's proofs |
| intent.stet, aiming/, arrow_keys.stet | What a click or a key means |
| prospect.stet, chalk.stet, commentary.stet | What a run leads to, and the lines and words that are shown |
| session.stet, pointing.stet, motion.stet | The match that's under way, what's pointed at, and where things are in a move |
| drawing/ | The SVG for the field, its copies, the children and passes |
| app.stet and the rest | The views |

A file's tests are beside it, under the same name. What crosses several files is tested under its own name,
in running.tests, aiming/page.tests, gold_lines.tests, stay_put.tests and crosses.tests. The tests share
steps.tests, situations.tests and rules/helpers.tests. Back and Forward need a Chromium that keeps its pages
alive, so they're tested by test/back_and_forward.mjs.

The page uses Stet's look, icons and dialog, and extra/data_table for the card. It leaves out these parts:

- extra/zoomable would have its drags and double clicks compete with the field's own, and the two useful
  views need only one button.
- widgets/shortcuts isn't needed, since the only keys belong to the field while it has the focus.
- widgets/tooltips and widgets/toasts don't fit, since a forecast has to show for a finger and for the keys'
  cursor too, and shouldn't cover the squares that it's about.
- widgets/tabs doesn't fit, since the choices before a match are settings, and have no panels.
