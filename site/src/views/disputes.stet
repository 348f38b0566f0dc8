// The flashes where the limits and the verdict disagree.
import extra/data_table
import ../desk
import ./flash_table { FlashTable }

pub view Disputes() {
  live rows = flash_table.rows_of(desk.tried.disputed)
  live columns = [
    data_table.column("name", "Flash"),
    data_table.column("dispute", "Verdict"),
    data_table.column("completeness", "Completeness"),
    data_table.column("stray_light", "Stray light"),
    data_table.column("tallest_bar", "Tallest bar"),
    data_table.column("cause", "What it was"),
  ]
  live table = data_table.table(@rows, row => row.name, @columns, default_sort: "name")

  <FlashTable
    class="disputes"
    table={@table}
    label="Disagreements"
    empty="The limits don't disagree with any verdict."
    shows_question_marks={true}
  >
    <h2>"Where limits and verdict disagree"</h2>
  </FlashTable>
}
