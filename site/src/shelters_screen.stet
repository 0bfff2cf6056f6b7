// The list of shelters.
import fields
import icons { Icon }
import extra/data_table { DataTable, FilterOption, column }
import ../../src/directory
import ../../src/places
import ./layout { Shell }
import ./outlook_text { ConnectionBadge, OutlookText }
import ./parts { PlaceCell }
import ./place_forms { NewPlaceDialog }
import ./shown_name { ShownName }

data Row { id: Text, name: ShownName, address: Text, is_connected: Bool }

Row is fields.Fields

view SheltersScreen() at "/shelters" in Shell {
  live shelters = await Server.directory.shelters()
  live outlooks = Map.of(@shelters, it => (it.id, it.outlook))
  live rows = @shelters.map(it => Row {
    id: it.id,
    name: ShownName(it.name),
    address: it.address,
    is_connected: it.outlook is :connected(_),
  })

  live statuses = [
    FilterOption { value: "true", label: "Connected" },
    FilterOption { value: "false", label: "Cut off" },
  ]
  live columns = [
    column("name", "Shelter", cell_class: "wrap", also_shows: ["address"]),
    column("is_connected", "Status", options: @statuses),
    column("outlook", "Route", cell_class: "wrap", has_data: false),
  ]
  live table = data_table.table(@rows, row => row.id, @columns)
  var is_adding = false

  <title>"Shelters"</title>
  <header>
    <hgroup><h1>"Shelters"</h1><p>"The places that have to reach headquarters."</p></hgroup>
    <button class="primary" on.click={@is_adding = true}>
      <Icon name={icons.plus}/>"Add a shelter"
    </button>
  </header>
  <div class="panel">
    <DataTable table={@table} label="Shelters" empty="No shelters are listed yet.">
      view cell(row, field) {
        match field {
          "name" => <PlaceCell id={row.id} name={row.name} address={row.address}/>
          "is_connected" => <ConnectionBadge is_connected={row.is_connected}/>
          else => if @outlooks.get(row.id) is some(outlook) {
            <span class="outlook"><OutlookText outlook={outlook}/></span>
          }
        }
      }
    </DataTable>
  </div>
  if @is_adding {
    <NewPlaceDialog
      title="New shelter"
      on.add={_ = await Server.places.add_shelter(value)}
      on.close={@is_adding = false}
    />
  }
}
