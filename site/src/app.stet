import icons { Icon }
import ./panel { MatchPanel }
import ./rules/field { Gluing }
import ./session
import ./setup { GluingPicker }
import ./stage { MatchStage, SetupStage }

var gluing = Gluing.twisted_ends

view Page() {
  <main class="light">
    <div class="frame">
      if session.is_setting_up { <SetupStage gluing={@gluing}/> } else { <MatchStage/> }
    </div>
    <div class="panel">
      <h1 class.compact={not session.is_setting_up}>"Football Without Touchlines"</h1>
      if session.is_setting_up {
        <GluingPicker gluing={edit @gluing}/>
        <button class="primary" on.click={session.kick_off(@gluing)}>"Kick off"</button>
      } else {
        <MatchPanel/>
      }
      <footer>
        if not session.is_setting_up {
          <button class="ghost" on.click={session.set_up()}>
            <Icon name={icons.rotate_ccw}/>"New match"
          </button>
        }
      </footer>
    </div>
  </main>
}
