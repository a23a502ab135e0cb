// Every item, in one table.
import fields
import extra/data_table { DataTable, column }
import ./chain { Id }
import ./collection
import ./editor
import ./item { Item }
import ./labels { GivenUpBadge, ItemLink, StandingBadge }
import ./standing
import ./wording

data Row { id: Id, name: Text, kind: Text, job: Text, today: Text }
Row is fields.Fields

fn row_for(entry: Item) -> Row {
  Row {
    id: entry.id,
    name: entry.name,
    kind: entry.kind().label,
    job: wording.job(collection.current, entry),
    today: standing.of(entry, collection.today).label,
  }
}

pub view Catalogue() {
  live columns = [
    column("name", "Name", cell_class: "wrap"),
    column("kind", "Kind", filter: true),
    column("job", "What it is", cell_class: "wrap"),
    column("today", "Today", filter: true),
    data_table.actions_column("Actions", width: 72),
  ]
  live rows = collection.current.items.map(entry => row_for(entry))
  live table = data_table.table(@rows, row => "{row.id}", @columns, default_sort: "name")

  <section class="catalogue">
    <title>"Catalogue · Getting Old Code Running"</title>
    <h2 class="screen-title">"Catalogue"</h2>
    <DataTable table={@table} label="Catalogue">
      view cell(row, field) {
        entry = collection.current.get(row.id) else return
        match field {
          "name" => <ItemLink entry={entry}/>
          "job" => <span class="job">{row.job}</span>
          "today" => <span class="badges">
            <StandingBadge entry={entry}/><GivenUpBadge entry={entry}/>
          </span>
          "actions" => <EditButton entry={entry}/>
          else => "{@table.cell_text(row, field)}"
        }
      }
    </DataTable>
  </section>
}

view EditButton(entry: Item) {
  <button class="ghost small" aria-label="Edit {entry.name}" on.click={editor.open(entry)}>
    "Edit"
  </button>
}
