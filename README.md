# Football Without Touchlines

Turn-based football, three children a side, on a field whose edges join up. Choose how they're glued
(a doughnut, a Klein bottle either way round, or a cross-cap), and play a friend or the page. Faint
copies of the field show the long way round, and each goal replays unrolled into straight lines.

It's HTML and SVG, written in Stet. Stet's pages are experimental, and this one has only been tried
in Chromium.

    stet run --watch                   # serves the page, and needs Node 22.15 or later
    stet prove --thorough              # proves the claims
    stet test --thorough --scripts     # runs the tests, many of them in Chromium

## How to play

1. **Move one child,** up to 4 steps along the rows and columns. Nobody runs with the ball, or stops
   in the box round the goal.
2. **Make one straight kick,** which rolls up to 12 squares in one of eight directions. Between the
   coats, from either side, is a goal.
3. **The defenders may then place one child,** by the same kind of run. They intercept any ball on
   their own square or the four beside it.

An attack has four kicks. When it ends, everyone lines up again, and the other team attacks the same
goal. The first to three goals wins.

Click a child, then a square, then where to kick. Any copy of a square will do. Pointing shows what a
move would lead to. On a touch screen, one tap shows it and a second makes it. On the field, the arrow
keys point and Enter chooses. A match outlasts a reload, but not the closing of its tab.

With one kick left, pointing at an attacker's run counts the kicks that would then score for the child
with the ball, and just those are gold. If there are none, any pass to the runner is drawn in white.
Until a run is pointed at, a shot is gold only if some run would let it score. Pointing at a kick that
reaches a teammate, or comes back to the kicker, says that it ends the attack.

The brief left some things open, which were decided like this:

- There's one goal for both teams, since a field with no ends has none to defend.
- A team without the ball can't pass, so it places a defender between the attackers' turns.
- A safe pass can nearly always be found, so without a limit on kicks the ball would never be lost.
- The page's skill changes only how it attacks.

## The rules that it keeps

The claims are in site/src, mostly in rules/. Each is about calls that return, and none says that the
code can't panic.

**Every child has one true square.**
- Proved: each child has one square, which nobody shares and which is outside the box. A run moves
  only the runner (position.stet).
- Proved: each square appears exactly once in each copy of the field (field.stet).
- Only tested: that the copies are drawn with the right flips, and that a click on one finds the true
  square.

**A pass crosses each seam by the chosen gluing, and stops at the first interception.**
- Proved: a straight line over the copies visits the same squares as a ball that's moved a square at
  a time, and is wrapped or mirrored at each seam (seams.stet).
- Proved: the ball stops at the first thing in its way. If it comes to a defender's square or one
  beside it, it's intercepted there and goes no further (pass.stet).
- Proved: an unrolled pass goes over copies of the squares that the real one did (unroll.stet).
- Only tested: which squares count as beside a defender, what a teammate, a coat or the goal does to
  a ball, and that a replay's lines join up.

**The opponent checks wrapped shots as thoroughly as direct ones.**
- Proved: its list of shots has every kick that could score in the next turn, whichever attacker runs
  first and however many seams the ball crosses (threats.stet). The list can have a shot too many, if
  both teammates are standing in its way.
- Proved: no placement leaves fewer shots than the one that it chooses. If any placement closes them
  all, the next turn can't score (defense.stet).
- Only tested: that the page makes that placement in a match, and how it attacks. How it breaks ties
  between placements is a rule of thumb.

**A preview never offers a shot that the attack has no kick left to take.**
- Proved: in the attackers' last turn, each shot that's chosen for a solid gold line is one that the
  child with the ball can score in that turn. While a run is pointed at, they're exactly the kicks
  that would then score (chalk.stet).
- Only tested: the words, the dotted lanes, and that no shot is left out before a run is pointed at.
  So are the shots that are shown in earlier turns or to the defenders. Those come from the
  opponent's list, which can have a shot too many.

**Every lane's end is marked somewhere on the fields that are drawn.**
- Proved: the place for a lane's mark is its end, if that's on one of the nine fields, and otherwise
  the true square where the ball stops (drawing/trails.stet).
- Only tested: that the right mark is drawn there. One on a copy may need "See all copies" to be seen.

It's also proved that a move that isn't allowed changes nothing, that an attack has at most four
kicks, and that a goal is counted just when a kick scores (game.stet). The order of turns, whose goal
it is, saving, and all else that's drawn or said are only tested.

## The code

| In site/src | What it has |
|-|-|
| rules/ | The game and the opponent, with no vars or views |
| drawing/ | The SVG for the field, its copies, the children and passes |
| session.stet, pointing.stet | The match that's under way, and what's being pointed at |
| intent.stet, motion.stet, commentary.stet | What a click means, where things are in a move, and what to say |
| app.stet and the rest | The views |

It uses Stet's look, icons and dialog. These parts were left out:

- extra/zoomable, since its drags and double clicks would compete with the field's own, and the two
  useful views need only one button.
- widgets/shortcuts, since the only keys belong to the field while it has the focus.
- widgets/tooltips and widgets/toasts, since a forecast has to show for a finger and for the keys'
  cursor too, and shouldn't cover the squares that it's about.
- widgets/tabs, since the choices before a match are settings, and have no panels.
