// The table of the fathers before him.
import fields
import extra/data_table
import ../keeper
import ../tank { clutch }
import ./new_line_button { NewLineButton }

data Row { generation: Int, name: Text, bubbles: Text, raft: Text, hatched: Int }
Row is fields.Fields

pub view Forebears() {
  live rows = List.filled_by(keeper.family.forebears.size, i => {
    forebear = keeper.family.forebears[i]
    traits = forebear.fish.traits
    Row {
      generation: i + 1,
      name: forebear.fish.name,
      bubbles: traits.size.label,
      raft: traits.habits(),
      hatched: forebear.hatched,
    }
  })

  live columns = [
    data_table.column("name", "Father"),
    data_table.column("bubbles", "Bubbles", sortable: false),
    data_table.column("raft", "Raft"),
    data_table.column("generation", "Generation", numeric: true),
    data_table.column("hatched", "Hatched, of {clutch}", numeric: true),
  ]
  live table = data_table.table(@rows, row => "{row.generation}", @columns, is_paged: false)

  <section class="forebears">
    <header>
      <h2>"The fathers before him"</h2>
      <NewLineButton/>
    </header>
    <data_table.Table table={@table} label="The fathers before him" style.max-height="28rem"/>
  </section>
}
