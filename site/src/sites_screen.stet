// The list of sites that could host a relay.
import fields
import icons { Icon }
import extra/data_table { DataTable, FilterOption, column }
import ../../share/stages { Stage }
import ../../src/directory
import ./layout { Shell }
import ./parts { PlaceCell, StageBadge }
import ./place_forms { NewSiteDialog }
import ./shown_name { ShownName }

data Row {
  id: Text,
  name: ShownName,
  address: Text,
  owner_id: Text,
  owner: ShownName,
  stage: Stage,
  link_count: Int,
  dependents: Int,
}

Row is fields.Fields

view SitesScreen() at "/sites" in Shell {
  live sites = await Server.directory.sites()
  live rows = @sites.map(it => Row {
    id: it.id,
    name: ShownName(it.name),
    address: it.address,
    owner_id: it.owner.id,
    owner: ShownName(it.owner.name),
    stage: it.stage,
    link_count: it.link_count,
    dependents: it.dependents.size,
  })

  live stages = Stage.all.map(stage => FilterOption { value: stage.name, label: stage.label })
  live columns = [
    column("name", "Site", cell_class: "wrap", also_shows: ["address"]),
    column("owner", "Owner", cell_class: "wrap"),
    column("stage", "Answer", options: @stages),
    column("link_count", "Working links"),
    column("dependents", "Shelters that depend on it"),
  ]
  live table = data_table.table(@rows, row => row.id, @columns)
  var is_adding = false

  <title>"Sites"</title>
  <header>
    <hgroup>
      <h1>"Sites"</h1>
      <p>"Roofs and towers that could host a relay."</p>
    </hgroup>
    <button class="primary" on.click={@is_adding = true}>
      <Icon name={icons.plus}/>"Add a site"
    </button>
  </header>
  <div class="panel">
    <DataTable table={@table} label="Sites" empty="No sites are listed yet.">
      view cell(row, field) {
        match field {
          "name" => <PlaceCell id={row.id} name={row.name} address={row.address}/>
          "owner" => <a href="/owners/{row.owner_id}">{row.owner.text}</a>
          "stage" => <StageBadge stage={row.stage}/>
          else => "{@table.cell_text(row, field)}"
        }
      }
    </DataTable>
  </div>
  if @is_adding { <NewSiteDialog on.close={@is_adding = false}/> }
}
