// The score, and the buttons for the move that's due.
import icons { Icon }
import ./aiming/choice { point_for_kick }
import ./commentary
import ./cup_card { CupCard }
import ./pointing
import ./rules/cup { rounds_per_cup }
import ./rules/field { Direction }
import ./rules/game { goals_to_win, kicks_per_attack }
import ./rules/pass { Ending, Pass, choices }
import ./rules/teams { Team }
import ./session

pub view MatchPanel() {
  <Scoreboard/>
  if session.game.cup is some(number) { <CupCard game={session.game} number={number}/> }
  <div class="status-text" role="status">
    if session.is_pages_turn {
      <h2>"The Blues are thinking…"</h2>
      <p>{commentary.pages_plan(session.game)}</p>
    } else {
      <h2>{commentary.headline(session.game)}</h2>
      <p>{commentary.advice(session.game)}</p>
    }
  </div>
  <div class="controls" tabindex="-1">
    if not session.is_pages_turn { <Controls/> }
  </div>
  <Goals/>
}

view Scoreboard() {
  <div class="scoreboard">
    <Score team={:red}/>
    <div class="kicks">
      <div>
        for i in 0..kicks_per_attack { <i class.spent={i >= session.game.kicks_left()}></i> }
      </div>
      <span>{commentary.time_left(session.game)}</span>
      if session.game.cup is none {
        <small>"First to {goals_to_win}"</small>
      } else {
        <small>"Round {session.game.round() + 1} of {rounds_per_cup}"</small>
      }
    </div>
    <Score team={:blue}/>
  </div>
}

view Score(team: Team) {
  <div class="score {team.name}">
    <span>{team.label}</span>
    <b>{session.game.score(team)}</b>
  </div>
}

view Controls() {
  match session.game.phase {
    :running => {
      <Runners team={session.game.position.attackers()}/>
      <StayPut/>
    }
    :kicking(_) => {
      <div class="compass">
        for pass in choices(session.game.position) key pass.direction { <KickButton pass={pass}/> }
        <button
          class="ghost undo"
          disabled={not session.awaits_person}
          on.click={session.play(:take_back)}
        >
          <Icon name={icons.undo_2}/>
          if session.game.has_stayed_put() { "Go back" } else { "Undo run" }
        </button>
      </div>
    }
    :defending => {
      <Runners team={session.game.position.defenders()}/>
      <button disabled={not session.awaits_person} on.click={session.play(:stand_firm)}>
        "Stand firm"
      </button>
    }
    :attack_over => {
      if not session.game.is_over() {
        <button class="primary" autofocus on.click={session.play(:play_on)}>"Play on"</button>
      } else {
        <button class="primary" autofocus on.click={session.set_up()}>"Play again"</button>
      }
    }
  }
}

view Runners(team: Team) {
  <div class="runners">
    for child in team.children() if child != session.game.position.holder {
      <button
        aria-pressed={pointing.picked == child}
        disabled={not session.awaits_person}
        on.click={
          pointing.pick(child)
          Window.focus("field")
        }
      >
        {child.label}
      </button>
    }
  </div>
}

view StayPut() {
  live needs_a_run = session.game.needs_a_run()

  <button
    disabled={not session.awaits_person or @needs_a_run}
    aria-describedby={if @needs_a_run { "why-run" } else { none }}
    on.click={
      // A square that was tapped for a run would otherwise become the aim of a kick.
      pointing.point_at(none)
      session.play(:stay_put)
    }
  >
    "Stay put"
  </button>
  if @needs_a_run {
    <small id="why-run">"To keep the cup fair, this turn needs a run."</small>
  }
}

// To preview its kick, a button points at a place on the field that's read back as that kick.
view KickButton(pass: Pass) {
  place = point_for_kick(pass.position, pass.direction)

  <button
    class.on-target={pass.is_on_target()}
    class.scores={pass.ending == :scored}
    aria-label="Kick {pass.direction.name.replace("_", " ")}: {outcome(pass.ending)}"
    disabled={not session.awaits_person}
    on.pointerenter={pointing.point_at(:button(place))}
    on.pointerleave={pointing.point_at(none)}
    on.focus={pointing.point_at(:button(place))}
    on.blur={pointing.point_at(none)}
    on.click={
      pointing.point_at(none)
      session.play(:kick(pass.direction))
    }
  >
    <span style.rotate="{degrees(pass.direction)}deg"><Icon name={icons.arrow_right}/></span>
    {outcome(pass.ending)}
  </button>
}

fn degrees(direction: Direction) -> F64 { F64(direction.dy).atan2(F64(direction.dx)).to_degrees() }

fn outcome(ending: Ending) -> Text {
  match ending {
    :received(child) => "to {child.label}"
    :intercepted(_) => "cut out"
    :scored => "goal!"
    :hit_coat => "coat"
    :ran_out => "nobody"
  }
}

view Goals() {
  <div class="goals">
    for i, goal in session.game.goals key i {
      scorer = goal.scorer()
      <button
        class="plain"
        aria-label="Replay goal {i + 1}, by {scorer.label}"
        aria-pressed={session.watching == i}
        on.click={session.watch(i)}
      >
        <i class={scorer.team.name}><Icon name={icons.play}/></i>
        <b>{scorer.label}</b>
        <small>{commentary.tally(goal)}</small>
      </button>
    }
  </div>
}
