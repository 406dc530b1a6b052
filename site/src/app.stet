import icons { Icon }
import ./help { HowToPlay, Legend }
import ./panel { MatchPanel }
import ./replay { Replay }
import ./rules/field { Gluing }
import ./session
import ./setup { SetupPanel }
import ./stage { MatchStage }
import ./warm_up { WarmUp }

var gluing = session.game.position.gluing
var is_zoomed_out = false
var shows_help = false

// Back or Forward can bring another match, whose gluing the setup then starts from.
task follow_match {
  restart on session.game.position.gluing

  @gluing = session.game.position.gluing
}

view Page() {
  // On a phone, the setup is scrolled to reach its last choices, which would then hide the score.
  task show_top_of_panel {
    restart on session.is_setting_up

    Window.scroll("html", 0, 0)
    Window.scroll("panel", 0, 0)
  }

  <main class="light">
    <div class="frame" class.zoomed-out={@is_zoomed_out and not session.is_setting_up}>
      if session.is_setting_up {
        <WarmUp gluing={@gluing}/>
      } else if session.watching is some(i) {
        <Replay key={i} goal={session.game.goals[i]} on.close={session.watch(none)}/>
      } else {
        <MatchStage/>
        <ZoomButton/>
      }
    </div>
    <div class="panel" id="panel">
      <h1 class.compact={not session.is_setting_up}>"Football Without Touchlines"</h1>
      if session.is_setting_up {
        <SetupPanel gluing={edit @gluing}/>
      } else {
        <MatchPanel/>
        <Legend/>
      }
      <footer>
        <button class="ghost" on.click={@shows_help = true}>
          <Icon name={icons.book_open}/>"How to play"
        </button>
        if not session.is_setting_up {
          <button class="ghost" on.click={session.set_up()}>
            <Icon name={icons.rotate_ccw}/>"New match"
          </button>
        }
      </footer>
    </div>
    if @shows_help { <HowToPlay on.close={@shows_help = false}/> }
  </main>
}

view ZoomButton() {
  label = if @is_zoomed_out { "Zoom in" } else { "See all copies" }

  <button class="zoom small" aria-label={label} on.click={@is_zoomed_out = not @is_zoomed_out}>
    <Icon name={if @is_zoomed_out { icons.zoom_in } else { icons.zoom_out }}/>
    <span class="wide-only">{label}</span>
  </button>
}
