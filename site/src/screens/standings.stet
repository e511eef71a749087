// A table of the flocks' figures at one age.
import fields
import locale
import extra/data_table
import ../rules/comparison { Standing }
import ../rules/flock { Flock }
import ../rules/target { Age }
import ./measures { tones }

data Row {
  place: Int,
  name: Text,
  placed: Text,
  weight: Int?,
  losses: Int?,
  water: Int?,
  feed: Int?,
}

Row is fields.Fields

pub view Standings(flock: Flock, earlier: List<Flock>, age: Age) {
  live standings = comparison.side_by_side(flock, earlier, age)
  live rows = List.filled_by(@standings.size, place => row_for(@standings[place], place))
  live columns = [
    data_table.column("name", "Flock"),
    data_table.column("placed", "Placed", sortable: false),
    data_table.column("weight", "Weight"),
    data_table.column("losses", "Losses"),
    data_table.column("water", "Water per 1,000"),
    data_table.column("feed", "Feed per bird"),
  ]
  live table = data_table.table(@rows, row => "{row.place}", @columns)

  <section class="panel standings">
    <hgroup>
      <h2>"Side by side on day {age}"</h2>
      <p>"A dash means that the flock has no figure for that age."</p>
    </hgroup>
    <data_table.Table table={@table} label="Flocks on day {age}">
      view cell(row, field) {
        match field {
          "name" => <span class="flock-name {tones[row.place]}">{row.name}</span>
          "weight" => "{measures.show(:weight, row.weight)}"
          "losses" => "{measures.show(:losses, row.losses)}"
          "water" => "{measures.show(:water, row.water)}"
          "feed" => "{measures.show(:feed, row.feed)}"
          else => "{row.placed}"
        }
      }
    </data_table.Table>
  </section>
}

fn row_for(standing: Standing, place: Int) -> Row {
  Row {
    place,
    name: standing.name,
    placed: locale.date(standing.placed_on),
    weight: standing.weight,
    losses: standing.losses,
    water: standing.water,
    feed: standing.feed,
  }
}
