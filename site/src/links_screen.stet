// The list of radio tests.
import fields
import icons { Icon }
import locale
import time
import extra/data_table { DataTable, FilterOption, column }
import ../../src/links { Link, ListedLink }
import ./layout { Shell }
import ./parts { PlaceLinks, ResultBadge }
import ./shown_name { ShownName }
import ./test_form { RemoveTestButton, TestDialog }

data Row {
  id: Text,
  from: ShownName,
  to: ShownName,
  worked: Bool,
  tested_on: time.Date,
  recorder: ShownName,
  note: Text,
}

Row is fields.Fields

fn Row.new(link: Link) -> Row {
  Row {
    id: id_of(link),
    from: ShownName(link.from.name),
    to: ShownName(link.to.name),
    worked: link.worked,
    tested_on: link.tested_on,
    recorder: ShownName(link.recorder),
    note: link.note,
  }
}

fn id_of(link: Link) -> Text { "{link.from.id} {link.to.id}" }

view LinksScreen() at "/links" in Shell {
  live listed = await Server.links.list(none)
  live rows = @listed.map(it => Row(it.link))

  // A removal sends its link back just as it came, since the server checks that it hasn't changed.
  live by_id = Map.of(@listed, it => (id_of(it.link), it))
  live results = [
    FilterOption { value: "true", label: "Worked" },
    FilterOption { value: "false", label: "Failed" },
  ]
  live columns = [
    column("from", "Between", cell_class: "wrap"),
    column("to", "And", cell_class: "wrap"),
    column("worked", "Result", options: @results),
    column("tested_on", "Tested on"),
    column("recorder", "Recorded by"),
    column("note", "Note", cell_class: "wrap"),
    data_table.actions_column("Remove"),
  ]
  live table = data_table.table(@rows, row => row.id, @columns, default_sort: "-tested_on")
  var is_recording = false

  <title>"Links"</title>
  <header>
    <hgroup><h1>"Links"</h1><p>"A pair of places is linked if its latest test worked."</p></hgroup>
    <button class="primary" on.click={@is_recording = true}>
      <Icon name={icons.plus}/>"Record a test"
    </button>
  </header>
  <div class="panel">
    <DataTable table={@table} label="Links" empty="No tests have been recorded yet.">
      view cell(row, field) {
        ListedLink { link, may_remove } = @by_id.get(row.id) else return
        match field {
          "from" => <PlaceLinks places={[link.from]}/>
          "to" => <PlaceLinks places={[link.to]}/>
          "worked" => <ResultBadge worked={row.worked}/>
          "tested_on" => "{locale.date(row.tested_on)}"
          "actions" => if may_remove { <RemoveTestButton link={link}/> }
          else => "{@table.cell_text(row, field)}"
        }
      }
    </DataTable>
  </div>
  if @is_recording { <TestDialog on.close={@is_recording = false}/> }
}
