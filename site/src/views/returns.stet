// Each district's figures, for reading closely or with a screen reader.
import fields
import extra/data_table
import ../classroom
import ../rules/plan { District, letter }
import ../rules/race { Race }

pub data Row { district: Text, black: Int, white: Int, winner: Text, surplus: Int, losing: Int }
pub Row is fields.Fields

fn row_for(district: District, race: Race) -> Row {
  winner = race.winner()
  Row {
    district: letter(district),
    black: race.black,
    white: race.white,
    winner: if race.is_tie() { "{winner.title}, by the bell" } else { winner.title },
    surplus: race.count(winner, :surplus),
    losing: race.count(winner.other(), :losing),
  }
}

pub view Returns() {
  live races = classroom.election.races
  live rows = List.filled_by(@races.size, district => row_for(district, @races[district]))
  live columns = [
    data_table.column("district", "District"),
    data_table.column("winner", "Winner"),
    data_table.column("black", "Black"),
    data_table.column("white", "White"),
    data_table.column("surplus", "Surplus"),
    data_table.column("losing", "Losing"),
  ]
  live table = data_table.table(@rows, row => row.district, @columns)

  <details class="returns">
    <summary>"The returns, district by district"</summary>
    <data_table.Table table={@table} label="The returns" cards={false}/>
  </details>
}
