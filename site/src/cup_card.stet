// A cup's card, with a row for each team and a cell for each round.
import fields
import extra/data_table
import ./rules/card { Mark }
import ./rules/cup { CupNumber, rounds_per_cup }
import ./rules/game { Game }
import ./rules/teams { Team }

data Line { team: Team }
Line is fields.Fields

const lines = Team.all.map(team => Line { team })

fn column_for(name: Str, label: Str) -> data_table.Column {
  data_table.column(name, label, sortable: false, searchable: false, has_data: false)
}

pub view CupCard(game: Game, number: CupNumber) {
  live columns = [column_for("team", "Cup {number}")]
    + List.filled_by(rounds_per_cup, round => column_for("round{round}", "{round + 1}"))
    + [column_for("total", "Kicks")]
  live table = data_table.table(lines, line => line.team.name, @columns)

  <data_table.Table table={@table} label="The card for cup {number}" cards={false} class="cup-card">
    view header(index, column) {
      <th scope="col">
        if 1 <= index <= rounds_per_cup { <span class="sr-only">"Round "</span> }
        {column.label}
      </th>
    }
    view row(_, row) { <TeamRow game={game} team={row.record.team}/> }
  </data_table.Table>
}

view TeamRow(game: Game, team: Team) {
  is_attacking = not game.is_over() and game.position.attackers() == team

  <tr class={team.name}>
    <th scope="row">{team.label}</th>
    for round in 0..rounds_per_cup {
      <Cell
        mark={game.card.row(team).get(round)}
        is_current={is_attacking and round == game.round()}
      />
    }
    <td class="total">{game.card.kicks(team)}</td>
  </tr>
}

view Cell(mark: Mark?, is_current: Bool) {
  <td aria-current={if is_current { "true" } else { none }}>
    <span aria-hidden="true">
      match mark {
        some(:goal(kicks)) => "{kicks}"
        some(:failed) => "×"
        none => ""
      }
    </span>
    <span class="sr-only">{in_words(mark, is_current)}</span>
  </td>
}

fn in_words(mark: Mark?, is_current: Bool) -> Text {
  outcome = match mark {
    some(:goal(kicks)) => "Goal in {kicks} kicks"
    some(:failed) => "No goal"
    none => if is_current { "Not finished" } else { "Not played" }
  }

  if is_current { "{outcome}, current attack" } else { outcome }
}
