// The truth about each neighbor, which is only told once the season is over.
import fields
import extra/data_table
import ../cast
import ../epilogue
import ../rules/bats { Bat, you }
import ../rules/mind { Nature }
import ../rules/recap
import ../rules/roost { Roost }
import ./parts { Name }

data Row { bat: Bat, name: Text, got: Int, gave: Int, lies: Int }
pub Row is fields.Fields

fn row_for(home: Roost, bat: Bat) -> Row {
  Row {
    bat,
    name: cast.name(bat),
    got: recap.gift_count(home.past, bat, you),
    gave: recap.gift_count(home.past, you, bat),
    lies: recap.false_pleas(home.past, bat),
  }
}

pub view RollCall(home: Roost) {
  live columns = [
    data_table.column("name", "Bat"),
    data_table.column("got", "Fed you", numeric: true),
    data_table.column("gave", "You fed", numeric: true),
    data_table.column("lies", "Lies", numeric: true),
  ]
  live rows = bats.others.map(bat => row_for(home, bat))
  live table = data_table.table(@rows, row => row.name, @columns, default_sort: "-got")

  <section class="sheet roll-call">
    <data_table.Table table={@table} label="Your neighbors" cards={false}>
      view cell(row, field) {
        if field == "name" {
          <Name bat={row.bat}/>" "<small>{epilogue.epitaph(home, row.bat)}</small>
        } else {
          {@table.cell_text(row, field)}
        }
      }
    </data_table.Table>
    <dl class="natures">
      for nature in Nature.all {
        <dt>{nature.name}</dt><dd>{epilogue.meaning(nature)}</dd>
      }
    </dl>
    <small class="ledger">{epilogue.ledger(home.larder)}</small>
  </section>
}
