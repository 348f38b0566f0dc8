// The logbook as a table.
import extra/data_table
import ../desk
import ./flash_table { FlashTable }

pub view History() {
  live rows = flash_table.rows_of(desk.judged_flashes)
  live columns = [
    data_table.column("name", "Flash"),
    data_table.column("order", "Order"),
    data_table.column("verdict", "Verdict", filter: true),
    data_table.column("judged_by", "Judged", filter: true),
    data_table.column("completeness", "Completeness"),
    data_table.column("stray_light", "Stray light"),
    data_table.column("reading", "Reading"),
    data_table.column("cause", "What it was", filter: true),
    data_table.column("call", "Call", filter: true),
  ]
  live table = data_table.table(@rows, row => row.name, @columns, default_sort: "-order")

  <FlashTable
    class="history"
    table={@table}
    label="Logbook"
    empty="Each flash that you judge will be listed here."
  >
    <div class="row">
      <data_table.Filter table={@table} field="verdict"/>
      <data_table.Filter table={@table} field="judged_by"/>
      <data_table.Filter table={@table} field="cause"/>
      <data_table.Filter table={@table} field="call"/>
    </div>
  </FlashTable>
}
