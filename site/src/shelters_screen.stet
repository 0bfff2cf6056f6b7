// The list of shelters.
import fields
import icons { Icon }
import extra/data_table { DataTable, column }
import ../../src/places
import ./layout { Shell }
import ./place_forms { NewPlaceDialog }

data Row { id: Text, name: Text, address: Text }

Row is fields.Fields

view SheltersScreen() at "/shelters" in Shell {
  live shelters = await Server.places.shelters()
  live rows = @shelters.map(it => Row { id: it.id, name: it.name, address: it.address })
  live columns = [column("name", "Shelter"), column("address", "Address")]
  live table = data_table.table(@rows, row => row.id, @columns)
  var is_adding = false

  <title>"Shelters"</title>
  <header>
    <h1>"Shelters"</h1>
    <button class="primary" on.click={@is_adding = true}>
      <Icon name={icons.plus}/>"Add a shelter"
    </button>
  </header>
  <DataTable table={@table} label="Shelters" empty="No shelters are listed yet.">
    view cell(row, field) {
      match field {
        "name" => <a class="row-link" href="/places/{row.id}">{row.name}</a>
        else => "{@table.cell_text(row, field)}"
      }
    }
  </DataTable>
  if @is_adding {
    <NewPlaceDialog
      title="New shelter"
      on.add={_ = await Server.places.add_shelter(value)}
      on.close={@is_adding = false}
    />
  }
}
