// The choices to make before a match.
import ./drawing/scenery { Seams }
import ./rules/field { Gluing, height, width }
import ./rules/opponent { Skill }
import ./session

pub table title_of(gluing: Gluing) -> Str {
  :plain         => "Doughnut"
  :twisted_ends  => "Klein bottle"
  :twisted_sides => "Sideways Klein"
  :twisted_both  => "Cross-cap"
}

table summary_of(gluing: Gluing) -> Str {
  :plain         => "No twists. Leave by any edge, and you come straight back from the opposite one."
  :twisted_ends  => "Left and right join with a twist. Leave high on the right, and you come back low on the left."
  :twisted_sides => "Top and bottom join with a twist. Leave at the top left, and you come back at the bottom right."
  :twisted_both  => "Both seams are twisted. Kick the ball into a corner, and it comes straight back at you."
}

pub view SetupPanel(edit gluing: Gluing) {
  var is_against_page = session.skill is not none
  var skill = session.skill else Skill.easy

  <p>"Three a side, with coats for goalposts, and a ball that can't go out."</p>
  <GluingPicker gluing={edit @gluing}/>
  <fieldset>
    <legend>"You're the Reds. Who plays the Blues?"</legend>
    <div class="choices">
      <button class="plain" aria-pressed={@is_against_page} on.click={@is_against_page = true}>
        "The page"
      </button>
      <button class="plain" aria-pressed={not @is_against_page} on.click={@is_against_page = false}>
        "A friend"
      </button>
    </div>
    <div class="choices" role="group" aria-label="The page's skill">
      for choice in Skill.all {
        <button
          class="plain"
          aria-pressed={@is_against_page and choice == @skill}
          disabled={not @is_against_page}
          on.click={@skill = choice}
        >
          {choice.label}
        </button>
      }
    </div>
  </fieldset>
  <div class="choices starts">
    <button
      class="primary"
      on.click={session.kick_off(@gluing, if @is_against_page { @skill } else { none })}
    >
      "Kick off"
    </button>
    if session.can_resume {
      <button on.click={session.resume()}>"Resume match"</button>
    }
  </div>
}

view GluingPicker(edit gluing: Gluing) {
  <fieldset>
    <legend>"How are the edges glued?"</legend>
    <div class="gluings">
      for choice in Gluing.all {
        <button
          type="button"
          class="plain gluing"
          aria-pressed={choice == @gluing}
          on.click={@gluing = choice}
        >
          <svg viewBox="-2 -2 {width + 4} {height + 4}" aria-hidden="true">
            <rect width={width} height={height}/>
            <Seams gluing={choice}/>
          </svg>
          {title_of(choice)}
        </button>
      }
    </div>
    <p class="summary">{summary_of(@gluing)}</p>
  </fieldset>
}
