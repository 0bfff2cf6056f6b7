// The list of building owners.
import fields
import icons { Icon }
import extra/data_table { DataTable, column }
import ../../share/stages { Stage }
import ../../src/account
import ../../src/owners { ListedOwner }
import ./layout { Shell }
import ./owner_forms { NewOwnerDialog }
import ./parts { StageBadge }
import ./shown_name { ShownName }

data Row {
  id: Text,
  name: ShownName,
  site_count: Int,
  stages: List<Stage>,
  gain: Int?,
  volunteer: ShownName,
}

Row is fields.Fields

fn Row.new(owner: ListedOwner) -> Row {
  Row {
    id: owner.profile.id,
    name: ShownName(owner.profile.name),
    site_count: owner.stages.size,
    stages: Stage.all.filter(stage => owner.stages.has(stage)),
    gain: owner.gain,
    volunteer: ShownName(owner.profile.volunteer?.name else "Unassigned"),
  }
}

view OwnersScreen(edit only_mine: Bool = false) at "/owners" in Shell {
  live me = await Server.account.me()
  live everyone = await Server.owners.list()
  live shown = @everyone.filter(owner => not @only_mine or owner.profile.volunteer?.id == @me.id)
  live columns = [
    column("name", "Owner", cell_class: "wrap"),
    column("answers", "Answer", cell_class: "wrap", has_data: false),
    column("site_count", "Sites"),
    column("gain", "A yes would connect"),
    column("volunteer", "Volunteer", filter: true),
  ]
  live table = data_table.table(@shown.map(owner => Row(owner)), row => row.id, @columns)
  live empty = if @only_mine {
    "No owners are assigned to you."
  } else {
    "No owners are listed yet."
  }

  var is_adding = false

  <title>"Owners"</title>
  <header>
    <hgroup><h1>"Owners"</h1><p>"The people whose permission a relay needs."</p></hgroup>
    <button class="primary" on.click={@is_adding = true}>
      <Icon name={icons.plus}/>"Add an owner"
    </button>
  </header>
  <div class="panel">
    <DataTable table={@table} label="Owners" empty={@empty}>
      view filters() {
        <label><input type="checkbox" role="switch" checked={edit @only_mine}/>"Only mine"</label>
      }

      view cell(row, field) {
        match field {
          "name" => <a class="row-link" href="/owners/{row.id}">{row.name.text}</a>
          "answers" => <span class="badges">
            for stage in row.stages key stage { <StageBadge stage={stage}/> }
          </span>
          "gain" => if row.gain is some(gain) { "{parts.shelters(gain)}" }
          else => "{@table.cell_text(row, field)}"
        }
      }
    </DataTable>
  </div>
  if @is_adding { <NewOwnerDialog on.close={@is_adding = false}/> }
}
