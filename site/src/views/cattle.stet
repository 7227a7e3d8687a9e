// The screen with the herd's records.
import icons { Icon }
import uploads
import extra/data_table { Query }
import ../state
import ../under_way
import ./animal_dialog { open_new_animal }
import ./herd_files { FileButtons, FileHelp }
import ./herd_table { Cell, columns_for, rows_of }
import ./layout { Layout }
import ./marks { head, kilos }
import ./ticking { TickBar }

view Cattle(
  edit search: Text = "",
  edit filter: Text = "",
  edit sort: Text = "",
  edit page: Int = 1,
  edit page_size: Int = 25,
) at "/herd" in Layout {
  live animals = state.ranch.herd.animals.values()
  live waiting = @animals.count(animal => animal.is_waiting(state.ranch.day))
  live calves = @animals.count(animal => animal.mother is not none)
  live rows = rows_of(@animals, state.sorting, state.ranch.day)
  live columns = columns_for(state.sorting)
  live query = Query {
    search: @search,
    filter: @filter,
    sort: @sort,
    page: @page,
    page_size: @page_size,
  }

  live table = data_table.table(
    @rows,
    row => row.tag,
    @columns,
    @query,
    on.query: (@search, @filter, @sort, @page, @page_size) = value.parts(),
  )

  live shown = @table.page.map(row => Text(row.id))
  live matching = @table.matching_rows().map(row => Text(row.tag))

  <title>"Herd · Aparte"</title>
  <header>
    <hgroup>
      <h1>"{head(@animals.size)}, {kilos(@animals.sum(animal => animal.kg))}"</h1>
      <p>
        "{@calves.with_noun("unweaned calf", "unweaned calves")} · {@waiting} in a waiting period"
      </p>
    </hgroup>
    <div class="row">
      <FileButtons/>
      <button class="primary" disabled={under_way.is_under_way} on.click={open_new_animal()}>
        <Icon name={icons.plus}/>"Add an animal"
      </button>
    </div>
  </header>
  <uploads.DropZone
    class="panel records stack"
    on.files={if value.first() is some(file) { herd_files.choose(:csv(file)) }}
  >
    <data_table.Toolbar table={@table}/>
    <TickBar shown={@shown} matching={@matching}/>
    <data_table.Table
      table={@table}
      label="The herd"
      empty="There are no animals yet. Add one, or open a CSV file."
    >
      view cell(row, field) {
        <Cell row={row} field={field} plain={@table.cell_text(row, field)} shown={@shown}/>
      }
    </data_table.Table>
    <data_table.Footer table={@table}/>
  </uploads.DropZone>
  <p class="muted">"Tick animals to treat, wean or remove them together."</p>
  <FileHelp/>
}
