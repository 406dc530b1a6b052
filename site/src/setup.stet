// The choices to make before a match.
import ./drawing/scenery { Seams }
import ./rules/cup { CupNumber, highest_cup_number }
import ./rules/field { Gluing, height, width }
import ./rules/game { goals_to_win }
import ./rules/opponent { Skill }
import ./session

pub table title_of(gluing: Gluing) -> Str {
  :plain         => "Doughnut"
  :twisted_ends  => "Klein bottle"
  :twisted_sides => "Sideways Klein"
  :twisted_both  => "Cross-cap"
}

table summary_of(gluing: Gluing) -> Str {
  :plain         => "No twists. Leave by any edge, and you come straight back from the opposite one."
  :twisted_ends  => "Left and right join with a twist. Leave high on the right, and you come back low on the left."
  :twisted_sides => "Top and bottom join with a twist. Leave at the top left, and you come back at the bottom right."
  :twisted_both  => "Both seams are twisted. Kick the ball into a corner, and it comes straight back at you."
}

pub view SetupPanel(edit gluing: Gluing) {
  var is_against_page = session.skill is not none
  var skill = session.skill else Skill.easy
  var is_cup = session.game.cup is not none

  // This is kept as text, so that a mistake stays in its field until it's mended.
  var typed_number = "{1 + Random.below(highest_cup_number)}"
  live cup = if @is_cup { read_cup_number(@typed_number) } else { none }
  live lacks_number = @is_cup and @cup is none

  <p>"Three a side, with coats for goalposts, and a ball that can't go out."</p>
  <GluingPicker gluing={edit @gluing}/>
  <fieldset>
    <legend>"You're the Reds. Who plays the Blues?"</legend>
    <div class="choices">
      <button class="plain" aria-pressed={@is_against_page} on.click={@is_against_page = true}>
        "The page"
      </button>
      <button class="plain" aria-pressed={not @is_against_page} on.click={@is_against_page = false}>
        "A friend"
      </button>
    </div>
    <div class="choices" role="group" aria-label="The page's skill">
      for choice in Skill.all {
        <button
          class="plain"
          aria-pressed={@is_against_page and choice == @skill}
          disabled={not @is_against_page}
          on.click={@skill = choice}
        >
          {choice.label}
        </button>
      }
    </div>
  </fieldset>
  <KindPicker is_cup={edit @is_cup}/>
  <div class="starts">
    if @is_cup {
      <NumberField typed={edit @typed_number} is_wrong={@lacks_number}/>
    }
    <div class="choices">
      <button
        class="primary"
        disabled={@lacks_number}
        on.click={session.kick_off(@gluing, if @is_against_page { @skill } else { none }, @cup)}
      >
        "Kick off"
      </button>
      if session.can_resume {
        <button on.click={session.resume()}>"Resume match"</button>
      }
    </div>
  </div>
}

fn read_cup_number(typed: Str) -> CupNumber? { CupNumber.of(try typed.trim().to_int()) }

view KindPicker(edit is_cup: Bool) {
  <fieldset>
    <legend>"What kind of match?"</legend>
    <div class="choices">
      <button class="plain" aria-pressed={not @is_cup} on.click={@is_cup = false}>
        "First to {goals_to_win}"
      </button>
      <button class="plain" aria-pressed={@is_cup} on.click={@is_cup = true}>"Cup"</button>
    </div>
  </fieldset>
}

view NumberField(edit typed: Text, is_wrong: Bool) {
  <label class="cup-number">
    "Cup number"
    <input
      inputmode="numeric"
      autocomplete="off"
      aria-invalid={is_wrong}
      aria-describedby={if is_wrong { "number-wanted" } else { none }}
      value={edit @typed}
    />
  </label>
  if is_wrong {
    <p id="number-wanted" class="danger" role="alert">
      "Give a cup number from 1 to {highest_cup_number}."
    </p>
  }
}

view GluingPicker(edit gluing: Gluing) {
  <fieldset>
    <legend>"How are the edges glued?"</legend>
    <div class="gluings">
      for choice in Gluing.all {
        <button
          type="button"
          class="plain gluing"
          aria-pressed={choice == @gluing}
          on.click={@gluing = choice}
        >
          <svg viewBox="-2 -2 {width + 4} {height + 4}" aria-hidden="true">
            <rect width={width} height={height}/>
            <Seams gluing={choice}/>
          </svg>
          {title_of(choice)}
        </button>
      }
    </div>
    <p class="summary">{summary_of(@gluing)}</p>
  </fieldset>
}
