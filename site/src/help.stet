// The rules in words, and a key to the marks on the grass.
import widgets/dialog { Dialog }
import ./rules/cup { rounds_per_cup }
import ./rules/game { goals_to_win, kicks_per_attack }
import ./rules/pass { longest_pass }
import ./rules/position { longest_run }

pub view HowToPlay(on.close) {
  <Dialog aria-label="How to play" on.close={on.close()}>
    // With the focus on the button, a small screen would open on the last rule.
    <h2 tabindex="-1" autofocus>"How to play"</h2>
    <ol>
      <Rule title="The edges join up.">
        "Edges of one color are glued so that their arrows match. The faint fields are copies of "
        "the bright one, and you can click on those too."
      </Rule>
      <Rule title="Move one child.">
        "They run up to {longest_run} steps along the rows and columns. Nobody runs with the ball, "
        "or stops in the bare box round the goal. To leave the run out, choose “Stay put”."
      </Rule>
      <Rule title="Then make one straight kick.">
        "The ball rolls up to {longest_pass} squares in one of eight directions. Between the coats, "
        "from either side, is a goal."
      </Rule>
      <Rule title="The defenders answer.">
        "After each pass they may move one child. They intercept any ball on their own square or "
        "the four beside it, even across a seam."
      </Rule>
      <Rule title="You have {kicks_per_attack} kicks to score.">
        "Once you score, lose the ball or run out, the next attack starts, at the same goal. In a "
        "First to {goals_to_win}, the teams attack by turns, and the first to {goals_to_win} goals wins."
      </Rule>
      <Rule title="A cup has {rounds_per_cup} rounds.">
        "In each, both teams attack once from the same line-up. The Reds go first in rounds 1 and 3, "
        "and the Blues in 2 and 4. The same cup number and gluing always give the same line-ups. "
        "In the few where staying put would force a goal, the first turn needs a run."
      </Rule>
      <Rule title="Most goals wins the cup.">
        "If goals are level, the team whose goals took fewer kicks wins, or else it's a draw. The "
        "card shows each goal's kicks, and a cross for a failed attack. The cup ends early if an "
        "attack leaves one team unable to catch up."
      </Rule>
    </ol>
    <p>"One shot is easy to block. Look for a square with two, going different ways round."</p>
    <button class="primary" on.click={on.close()}>"Got it"</button>
  </Dialog>
}

view Rule(title: Str, children: view()) {
  <li><b>"{title} "</b>children()</li>
}

pub view Legend() {
  <ul class="legend" aria-label="Key">
    <li><i class="open"></i>"Run here for a pass"</li>
    <li><i class="guarded"></i>"Defender's reach"</li>
    <li><i class="pass"></i>"Pass"</li>
    <li><i class="pass scoring"></i>"Shot that scores"</li>
  </ul>
}
