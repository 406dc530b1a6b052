# Football Without Touchlines

Turn-based football, three children a side, on a field whose edges join up. Choose how they're glued
(a doughnut, a Klein bottle either way round, or a cross-cap), and play a friend or the page. Faint
copies of the field show the long way round, and each goal replays unrolled into straight lines.

It's HTML and SVG, written in Stet. Stet's pages are experimental, and this one has only been tried
in Chromium.

    stet run --watch                   # serves the page, and needs Node 22.15 or later
    stet prove --thorough              # proves the claims
    stet test --thorough --scripts     # runs the tests, and needs Chromium for the page's

## How to play

1. **Move one child,** up to 4 steps along the rows and columns. Nobody runs with the ball, or stops
   in the box round the goal. The run can be left out, with "Stay put".
2. **Make one straight kick,** which rolls up to 12 squares in one of eight directions. Between the
   coats, from either side, is a goal.
3. **The defenders may then place one child,** by the same kind of run. They intercept any ball on
   their own square or the four beside it.

An attack has four kicks. When it ends, everyone lines up again to attack the same goal. In a "First to
3", the teams attack by turns, and the first to three goals wins. The other kind of match is a cup.

Click a child, then a square, and then a teammate, a gold line or the goal. Any copy of those will do.
Pointing shows what a move would lead to. On a touch screen, one tap shows it and a second makes it. On
the field, the arrow keys point and Enter chooses.

When aiming a kick:

- A click on one of the eight squares round the ball kicks that way, and one arrow key from the ball always
  aims that way. While the mouse rests on a kick's button, the keys start from the ball.
- A true square that touches the ball's across a seam, by a side or a corner, kicks over that seam. But if
  it's on a gold line, or on a teammate whom a pass reaches or the straight lane to one, it means that kick.
  Where two kicks start on one square, it means one of them.
- A place within a third of a square of a gold line, or of any copy of it, means the same as the nearest
  square that the shot rolls over. That leaves out the ball's square and its copies.
- The ball's square on the true field never makes a kick, even where one would come back to the kicker.
  A copy of the kicker finds that kick, as a copy of a teammate would.
- A click anywhere else kicks toward that place. That includes a coat, which isn't the goal when aiming.
- A second tap anywhere that means the same kick makes it.

A match outlasts a reload, even in the middle of a move, but not the closing of its tab. Each tab has its own.
If the page has been opened more than once in a tab, Back and Forward show that tab's latest match, even by
way of another site. That has these limits:

- If the tab went to another site between two openings, and before that also to some other page of the game's
  own site, Chromium can keep two copies of the tab's storage. Back then shows the older match, even after a
  reload, and moves made there aren't part of the newer one. Forward still finds the newer one.
- By way of another site, it relies on the browser dropping an older page that's sent a message, as Chromium
  does. One that kept that page, with its own copy of the storage, would show the older match in the same way.
- If the browser won't store a move, the page warns of it, and the move is lost when the page is next loaded.

"Stay put" moves nobody and uses no kick, and the turn still ends with one kick. Until then, "Go back"
leaves the match exactly as it was. If a kick would score with nobody running, the advice is to stay put.
The page always attacks with a run.

A child *has a shot* if, with the ball, they could score with that kick after one allowed run by a
teammate. That includes every kick that would score with nobody running. Only those are gold or counted,
for either team. A *decoy* is a line to the goal that has both teammates in its way, so it isn't a shot.

Once an attacker's run is pointed at or made, the shots of the child with the ball are the kicks that
would then score. Pointing counts those, and just they are gold. If there are none, any pass to the runner
is drawn in white. With two or more kicks left, the words then tell of that pass and the runner's own
shots, which are gold. If the child with the ball had a shot before the run, a warning comes first:
"With Gus here, Jo has no shot."

At the kick, every shot keeps its solid gold line while a kick that doesn't score is pointed at, and that
kick is drawn and described as well. Pointing at a shot shows it alone.

With one kick left, every square that a runner can reach has the small dot. Pointing at a kick that
reaches a teammate, or comes back to the kicker, says that it ends the attack.

On an upright phone, the small picture "On the true field" can hide the end of a long replay.

The brief left some things open, which were decided like this:

- There's one goal for both teams, since a field with no ends has none to defend.
- A team without the ball can't pass, so it places a defender between the attackers' turns.
- A safe pass can nearly always be found, so without a limit on kicks the ball would never be lost.
- The page's skill changes only how it attacks.
- If the page can't close every line to the goal, it would rather leave a decoy.

## The cup

A cup has four rounds. In each, both teams attack once from the same line-up, with their places swapped.
The Reds go first in rounds 1 and 3, and the Blues in 2 and 4.

A cup's number, from 1 to 9999, and its gluing decide its four line-ups, which all differ. Two defenders
stand by the goal, and the other four children may be anywhere, so long as the line-up is *fair*:

- the child with the ball has no shot;
- some first run and kick gives the receiver a shot;
- whatever the first run and kick, the defenders can still keep the second kick from scoring.

**In a few line-ups, the first turn still needs a run.** There, staying put and passing would leave the
defenders no save, which would break the third condition. So "Stay put" is disabled for that one turn, for
both teams, and a note says why. That's 198 of the 159,984 line-ups, such as round 1 of cup 22 on the
Doughnut. Drawing those again would instead have changed cups that were saved or shared.

Most goals wins. If goals are level, the team whose goals took fewer kicks in all wins, and if kicks are
level too it's a draw. A goal takes every kick of its attack, and an attack that fails counts for nothing.
The cup ends after the first attack that makes the winner certain: the other team would lose even if it
scored with the second kick of every attack that it has left, and the leader never scored again.

The card shows each goal's kicks, a cross for each failed attack, and each team's total of kicks. On a
phone, upright or sideways, it shows together with the field and the move's buttons.

The ticket left some things open, which were decided like this:

- An attack that has begun is played to its end, even if it has used too many kicks to change the result.
- An attack's cell stays marked as the current one until "Play on".
- A cup is under way from its kick-off, so a reload before the first move doesn't lose its number.
- A cup's four line-ups each have the ball on a different square.
- A kicker whose own kick comes back to them counts as its receiver, as they do in play.

## The rules that it keeps

The proofs are in site/src, mostly in rules/. They're about the rules of play, and which lines and words
are chosen to show. These gaps apply to every rule below:

- It's only tested that a click or a button makes the move that it stands for and no other, that the screen
  shows what was chosen, and that a reload brings back the same match.
- The field's size, the squares of the goal and the box, the tables of directions, gluings and teams, and
  the numbers under "How to play" and "The cup" are taken as given, and only tested.
- A proof says that an answer is right, if one comes. Only a kick is proved never to hang or stop with an
  error.

**Every child has one true square.**
- Proved: each child has one square, which nobody shares and which is outside the box. A run moves
  only the runner. It's allowed just if they don't have the ball, it's short enough, and it ends on a
  free square outside the box (position.stet).
- Proved: each square appears exactly once in each copy of the field (field.stet).
- Proved: pointing at any copy of a square can only pick the child on that square, or run to that square.
  Once a child is picked, no run that's allowed is refused (intent.stet).
- Only tested: that all eight copies, and the further ones in a replay, are drawn with the right flips
  under each gluing, and that a replay shows each child on just one square of a field. So are finding
  the square under the pointer, and that clicking a child does pick them.

**A click makes just the kick that pointing there shows, and the ball's own square makes none.**
- Proved: at the kick, no part of the ball's true square means a kick, and every other square means one
  (intent.stet).
- Proved: the eight squares round the ball, and one arrow key from it, each aim their own way. A true square
  that touches the ball's means a kick that starts there, or else one that rolls over it to score or to
  reach a teammate (intent.stet).
- Only tested: that a click, a tap or Enter makes the kick that's shown, which places count as on a gold
  line, and that pointing at a teammate, a gold line or the goal finds a kick that gets there.

**A pass crosses each seam by the chosen gluing, and stops at the first interception.**
- Proved: a straight line over the copies visits the same squares as a ball that's moved a square at
  a time, and is wrapped or mirrored at each seam (seams.stet). No move changes the gluing (game.stet).
- Proved: two squares are beside each other just if they're neighbors in a row or a column, or face
  each other across a seam (field.stet).
- Proved: the ball stops at the first thing in its way. It's intercepted if it comes to a defender's
  square or one beside it, and only then. Otherwise it's received on an attacker's square, scores
  between the coats, stops on a coat, or rolls its full length (pass.stet).
- Only tested: that each button chooses the gluing that it names, and the arrows on the seams.

**The opponent checks wrapped shots as thoroughly as direct ones.**
- Proved: its list of shots has every kick that could score in the next turn, whichever attacker runs
  first and however many seams the ball crosses (threats.stet). The list can also have decoys.
- Proved: the list also has every kick that would score after staying put (room.stet, threats.stet).
- Proved: if any placement would keep the next turn from scoring, the one that it chooses does, whether
  the attackers run or stay put. No placement that's as safe leaves a shorter list, decoys included
  (defense.stet). That says nothing of the turns after the next.
- Proved: it chooses that placement at every skill (opponent.stet), and plays no move but the one that
  it chose (session.stet). That last proof relies on Stet's experimental model of a page.
- Proved: until the match is over, the move that it chooses is allowed, and it never stays put. If some run
  and kick would score in this turn, it scores. When the Hard page judges that no defender can stop the
  next turn from scoring, it's right (opponent.stet).
- Only tested: that it takes its turn and is given the match as it stands, and its other choices in
  attack, including that the Hard page finds a pass that forces a goal. How it breaks the remaining ties
  between placements is a rule of thumb.

**The teams take turns, and a goal is the kicker's.**
- Proved: the attackers make one run or stay put, and then there's one kick. If an attacker gets it and a
  kick is left, the defenders place one child or stand firm. Nothing is allowed out of turn, a move that
  isn't allowed changes nothing, and undoing a run puts everyone back (game.stet).
- Proved: an attack has at most four kicks. In a First to 3 the teams attack by turns, with the Reds
  first. A cup goes Reds, Blues, Blues, Reds, twice over at most.
- Proved: a goal is counted just when a kick scores, and for the kicker's team. In a First to 3, the
  first team with three wins, and no move is allowed after that.
- Only tested: that no line-up of a First to 3 gives a shot at once.

**Staying put moves nobody and uses no kick, and "Go back" leaves the match exactly as it was.**
- Proved: both of those, and that only a kick or going back can follow (game.stet).
- Proved: it's allowed whenever the attackers are to move a child, except in the first turn of a cup's
  attack if some kick would then leave the defenders no save (game.stet, fairness.stet).
- Proved: when a child is to be moved, the advice is to stay put just if that's allowed and a kick would
  then score (commentary.stet).

**A cup is fair.**
- Proved: each attack starts from the line-up that the cup's number and gluing draw for its round, and no
  move changes the number (game.stet).
- Proved: both attacks of a round have the same line-up, with places swapped and defenders on (4, 3) and
  (8, 3). It's fair for both teams, and no other round of that cup has it (cup.stet).
- Proved: the check for fairness passes just the line-ups that meet the three conditions under "The cup"
  (fairness.stet). It's run each time an attack starts, and line-ups are drawn until one passes.
- Proved: however an attack's first turn is played, with a run or without, its kick doesn't score, and the
  defenders can then keep the second from scoring (game.stet).
- Only tested: that a fair line-up is always found, and that they vary widely. The tests draw cups 1 to 100
  under each gluing. All 9999 were drawn outside the tests, which is how the 198 line-ups that need a run
  were counted.
- Only tested: reading the number that's typed.

**A cup is never won while the other team could still draw or win, and stops once its result is certain.**
- Proved: as an attack ends, and only then, its team's row gets the goal's kicks or a cross. The card's
  goals are the score, and no goal takes fewer than two kicks (game.stet).
- Proved: a full card is won on goals and then on kicks, or else is drawn. Any other card has a result
  just if every way of filling it in gives that same result (card.stet).
- Proved: "Play on" is allowed after an attack just if the card has no result. Once it has one, no move
  is allowed (game.stet).
- So a cup only stops between attacks. An attack that has begun is played out, even once it can't change
  the result.
- Only tested: the heading, drawing the card, its words for a screen reader, and that it fits on a phone.

**Going Back or Forward never costs a move that was made.**
- Only tested, in a Chromium that keeps its pages alive (test/back_and_forward.mjs). "How to play" above
  gives the limits.

**Each goal replays unrolled into straight lines.**
- Proved: a goal keeps all of its attack's passes, in order (game.stet). Each is unrolled to a straight
  line over copies of the squares that the real one crossed. The first starts on the true field, and
  each of the others where the last one ended (unroll.stet).
- Only tested: drawing those lines, and the same passes on the true field.

**The shots that are shown and counted are just those that can be taken.**
- Proved: a kick is a shot just if some allowed run by a teammate would let it score. Each has one line,
  which goes that kick's way, and ends in the goal just where the ball would stop (threats.stet).
- Proved: while no move is pointed at, the solid gold lines are the shots of the child with the ball. Once
  the attackers have run or stayed put, they're the kicks that would score (game.stet, chalk.stet).
- Proved: pointing at a defender's run shows the shots that it would leave. Pointing at an attacker's shows
  the kicks that would then score. If there are none, it shows the runner's shots, so long as a pass
  reaches them and there's a kick to spare (chalk.stet).
- Proved: the defenders' advice, a defender's preview, and the shots that a runner "would have" all
  give the right number of shots (commentary.stet).
- Proved: at the kick, the solid gold lines are all the kicks that would score, unless one of those is
  pointed at, which is then the only one. A kick that's pointed at always has its line (chalk.stet).
- Only tested: the words for a kick that's pointed at.
- Only tested: the rest of the attackers' advice, and how a number is put into words.

**The last count in a run's words is the number of solid gold lines. With no count, there are none.**
- Proved: that holds for every allowed run by either team (chalk.stet).
- Proved: if the child with the ball has a shot, and an attacker's run would leave no kick that scores,
  the words begin by saying so (commentary.stet).
- Only tested: the rest of the wording, and that it fits on a phone.

**A preview never offers a shot that the attack has no kick left to take.**
- Proved: in the attackers' last turn, each solid gold line is a shot that the child with the ball can
  score in that turn. While a run is pointed at, they're exactly the kicks that would then score
  (chalk.stet).
- Only tested: the dotted lanes, and which dots are big.

**Every lane's end is marked somewhere on the fields that are drawn.**
- Proved: the place for a lane's mark is its end, if that's on one of the nine fields, and otherwise
  the true square where the ball stops (drawing/trails.stet).
- Only tested: that the right mark is drawn there. One on a copy may need "See all copies" to be seen.
- Only tested: that no child hides a cross. On a child's square, it's on a dark disc by their foot.

All else that's drawn or said is only tested. Some things are checked as the page runs, and would
stop with an error if they failed, such as that a line-up puts everyone where they may stand, that a run
that's previewed is allowed, and that the page has some run to make. `stet review --guards` lists them all.

## The code

| In site/src | What it has |
|-|-|
| rules/ | The game, the cup and the opponent, with no vars or views |
| drawing/ | The SVG for the field, its copies, the children and passes |
| session.stet, pointing.stet | The match that's under way, and what's being pointed at |
| intent.stet, motion.stet, commentary.stet | What a click or a key means, where things are in a move, and what to say |
| app.stet and the rest | The views |

It uses Stet's look, icons and dialog, and extra/data_table for the card. These parts were left out:

- extra/zoomable, since its drags and double clicks would compete with the field's own, and the two
  useful views need only one button.
- widgets/shortcuts, since the only keys belong to the field while it has the focus.
- widgets/tooltips and widgets/toasts, since a forecast has to show for a finger and for the keys'
  cursor too, and shouldn't cover the squares that it's about.
- widgets/tabs, since the choices before a match are settings, and have no panels.
