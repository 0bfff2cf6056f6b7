// The list of radio tests.
import fields
import icons { Icon }
import locale
import extra/data_table { DataTable, FilterOption, column }
import ../../share/spacing
import ../../src/links { Link }
import ./layout { Shell }
import ./parts { PlaceLinks, ResultBadge }
import ./test_form { RemoveTestButton, TestDialog }

// The names are for sorting. `link` stays as it came, since a removal checks that it hasn't
// changed.
data Row { id: Text, from: Text, to: Text, recorder: Text, link: Link, may_remove: Bool }

Row is fields.Fields

view LinksScreen() at "/links" in Shell {
  live listed = await Server.links.list(none)
  live rows = @listed.map(it => Row {
    id: "{it.link.from.id} {it.link.to.id}",
    from: spacing.tidy(it.link.from.name),
    to: spacing.tidy(it.link.to.name),
    recorder: spacing.tidy(it.link.recorder),
    link: it.link,
    may_remove: it.may_remove,
  })

  live results = [
    FilterOption { value: "true", label: "Worked" },
    FilterOption { value: "false", label: "Failed" },
  ]
  live columns = [
    column("from", "Between", cell_class: "wrap"),
    column("to", "And", cell_class: "wrap"),
    column("link.worked", "Result", options: @results),
    column("link.tested_on", "Tested on"),
    column("recorder", "Recorded by"),
    column("link.note", "Note", cell_class: "wrap"),
    data_table.actions_column("Remove"),
  ]
  live table = data_table.table(@rows, row => row.id, @columns, default_sort: "-link.tested_on")
  var is_recording = false

  <title>"Links"</title>
  <header>
    <hgroup><h1>"Links"</h1><p>"A pair of places is linked if its latest test worked."</p></hgroup>
    <button class="primary" on.click={@is_recording = true}>
      <Icon name={icons.plus}/>"Record a test"
    </button>
  </header>
  <div class="panel">
    <DataTable table={@table} label="Links" empty="No tests have been recorded yet.">
      view cell(row, field) {
        match field {
          "from" => <PlaceLinks places={[row.link.from]}/>
          "to" => <PlaceLinks places={[row.link.to]}/>
          "link.worked" => <ResultBadge worked={row.link.worked}/>
          "link.tested_on" => "{locale.date(row.link.tested_on)}"
          "actions" => if row.may_remove { <RemoveTestButton link={row.link}/> }
          else => "{@table.cell_text(row, field)}"
        }
      }
    </DataTable>
  </div>
  if @is_recording { <TestDialog on.close={@is_recording = false}/> }
}
