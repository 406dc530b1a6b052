import ./helpers { attackers_in_a_cup }

const marks: List<Mark> = [:failed, :goal(2), :goal(3), :goal(4)]

// A slow model, which plays the rest of the cup in every way. It's given each attack's kicks, with
// 0 for one that failed, and returns all the results that are still possible.
fn possible_results(attacks: [Int]) -> Set<Result> {
  if attacks.size < 8 {
    var found = Set<Result>()
    for kicks in [0, 2, 3, 4] {
      for result in possible_results(attacks + [kicks]) { found.add(result) }
    }

    return found
  }

  // A goal outweighs any number of kicks.
  var lead = 0
  for i, kicks in attacks {
    if kicks > 0 {
      lead += (100 - kicks) * (if attackers_in_a_cup[i] == :red { 1 } else { -1 })
    }
  }

  Set.of([
    if lead == 0 {
      Result.drawn
    } else {
      Result.won(if lead > 0 { :red } else { :blue })
    },
  ])
}

fn expect_results_from(card: Card, attacks: [Int]) {
  possible = possible_results(attacks)
  match card.result() {
    some(result) => expect possible == Set.of([result])
    none => expect possible.size > 1
  }

  if attacks.size == 8 { return }
  for mark in marks {
    var next = copy card
    next.add(attackers_in_a_cup[attacks.size], mark)
    expect_results_from(next, attacks + [if mark is :goal(kicks) { Int(kicks) } else { 0 }])
  }
}

test "every card has a result just when no other is still possible" {
  set_time_limit(120s)
  expect_results_from(Card(), [])
}

test "a row's total counts the kicks of its goals, and nothing for a failed attack" {
  card = Card { reds: [:goal(2), :failed, :goal(4)], blues: [:failed, :failed] }
  expect (card.goals(:red), card.kicks(:red)) == (2, 6)
  expect (card.goals(:blue), card.kicks(:blue)) == (0, 0)
}
