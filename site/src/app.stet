import icons { Icon }
import ./panel { MatchPanel }
import ./replay { Replay }
import ./rules/field { Gluing }
import ./session
import ./setup { SetupPanel }
import ./stage { MatchStage }
import ./warm_up { WarmUp }

var gluing = session.game.position.gluing

view Page() {
  <main class="light">
    <div class="frame">
      if session.is_setting_up {
        <WarmUp gluing={@gluing}/>
      } else if session.watching is some(i) {
        <Replay key={i} goal={session.game.goals[i]} on.close={session.watch(none)}/>
      } else {
        <MatchStage/>
      }
    </div>
    <div class="panel">
      <h1 class.compact={not session.is_setting_up}>"Football Without Touchlines"</h1>
      if session.is_setting_up {
        <SetupPanel gluing={edit @gluing}/>
      } else {
        <MatchPanel/>
      }
      <footer>
        if not session.is_setting_up {
          <button class="ghost" on.click={session.set_up()}>
            <Icon name={icons.rotate_ccw}/>"New match"
          </button>
        }
      </footer>
    </div>
  </main>
}
