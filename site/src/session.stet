// The match that's being played.
import browser
import storage
import ./frames { animate }
import ./motion { Motion, time_for }
import ./rules/cup { CupNumber }
import ./rules/field { Gluing }
import ./rules/game { Game, Move }
import ./rules/history { History }
import ./rules/opponent { Skill, choose_move }

// The page needs no time to think, but a person needs some to follow it.
const thinking_time = 700ms

// Each tab keeps its own match, so two tabs never play in the same one. But a tab's history
// can hold several of these pages, and one that Back or Forward wakes has to catch up.
live saved = storage.slot(
  "match",
  History { gluing: :twisted_ends, skill: :easy },
  area: :tab,
  on.outside_change: catch_up(),
)

var history = @saved.value

// This is kept in step with the history. Playing that again at each move would draw a cup's
// line-ups again.
pub var game = @history.game()
pub live skill = @history.skill
pub var is_setting_up = not @history.has_begun()

// The move that's playing out. It isn't part of `game` until it ends, so the score can't give it
// away.
pub var under_way: Motion? = none

// The goal whose replay is showing, by its place in the match's list.
pub var watching: Int? = none

live is_paused = @is_setting_up or @watching is not none
live awaits_move = not @is_paused and @under_way is none and @game.team_to_move() is not none

// The page plays for the Blues.
pub live is_pages_turn = @skill is not none and @game.team_to_move() == :blue
pub live awaits_person = @awaits_move and not @is_pages_turn

pub live can_resume = @history.has_begun() and not @game.is_over()

pub fn set_up() { @is_setting_up = true }
pub fn resume() { @is_setting_up = false }
pub fn watch(goal: Int?) { @watching = goal }

pub fn kick_off(gluing: Gluing, opponent: Skill?, cup: CupNumber?) {
  switch_to(History { gluing, skill: opponent, cup })
  save(@history)
  @is_setting_up = false
}

// If the tab has been to another site, Chromium may keep an earlier page with its own copy of the
// tab's storage, and that page can never catch up. But Chromium drops a sleeping page that's sent a
// message, and Back or Forward then loads it afresh.
var other_pages = BroadcastChannel("match saved")

fn save(latest: History) {
  @saved.set(latest)
  if not @saved.has_failed { @other_pages.post_message(none) }
}

fn catch_up() {
  switch_to(@saved.value)
  @is_setting_up = not @history.has_begun()
}

fn switch_to(other: History) {
  play.stop()
  @under_way = none
  @watching = none
  @history = other
  @game = other.game()
}

pub action play(move: Move) {
  skip if running

  if not @game.allows(move) { return }

  // It's saved at once, since the page may be reloaded before it has played out.
  save(History { ..@history, moves: @history.moves + [move] })
  @watching = none
  var next = copy @game
  next.play(move)
  await animate(time_for(@game.position, move), fraction => {
    @under_way = Motion { move, outcome: next.position, fraction }
  })

  @under_way = none
  if next.goals.size > @game.goals.size { @watching = next.goals.size - 1 }
  @history.moves.push(move)
  @game = next
}

task play_for_page {
  run while @awaits_move and @is_pages_turn
  restart on @game

  claim before play(move) { choose_move returned move }

  await sleep(thinking_time)
  play(choose_move(@game, @skill else return, Random.below(1_000_000)))
}
