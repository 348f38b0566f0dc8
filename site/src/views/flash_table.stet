// A table of judged flashes, any of which can be opened again. The logbook and the disagreements
// each choose their columns from the same rows.
import fields
import extra/data_table
import ../judged { Judged }
import ../run { FlashId }
import ../wording
import ./review { Review }

// A column sorts and filters by its field, so a figure stays a number until its cell is drawn.
pub data Row {
  id: FlashId,
  name: Text,
  order: Int,
  verdict: Text,
  judged_by: Text,
  // What's said of the verdict if the limits disagree with it.
  dispute: Text,
  completeness: Int,
  has_question_mark: Bool,
  stray_light: Int,
  tallest_bar: Int?,
  reading: Int,
  cause: Text,
  call: Text,
  is_good_call: Bool,
}

pub Row is fields.Fields

// A row's `order` is its place among these flashes.
pub fn rows_of(flashes: [Judged]) -> List<Row> {
  List.filled_by(flashes.size, index => row_of(index + 1, flashes[index]))
}

fn row_of(order: Int, flash: Judged) -> Row {
  Judged { entry, figures } = flash
  Row {
    id: entry.id,
    name: wording.flash_name(entry.id),
    order,
    verdict: wording.verdict(entry.verdict),
    judged_by: if entry.by_limits is none { "By hand" } else { "By limits" },
    dispute: wording.dispute(entry.verdict),
    completeness: figures.completeness,
    has_question_mark: figures.has_question_mark,
    stray_light: figures.stray_light,
    tallest_bar: figures.tallest_bar,
    reading: entry.reading,
    cause: wording.cause_name(entry.cause),
    call: if entry.is_good_call() { "Good call" } else { "Mistake" },
    is_good_call: entry.is_good_call(),
  }
}

// `children` go above the table.
pub view FlashTable(
  table: data_table.table<Row>,
  label: Str,
  empty: Str,
  children: view(),
  shows_question_marks: Bool = false,
  ...div,
) {
  var opened: FlashId? = none

  <div class="flash-table" ...>
    children()
    <data_table.Table table={table} label={label} empty={empty}>
      view cell(row, field) {
        mark = if shows_question_marks and row.has_question_mark { "?" } else { "" }
        match field {
          "name" => <button class="link" on.click={@opened = row.id}>{row.name}</button>
          "completeness" => "{row.completeness}%{mark}"
          "stray_light" => "{row.stray_light}%"
          "tallest_bar" => "{wording.tallest_bar(row.tallest_bar)}"
          "reading" => "{wording.percent(row.reading)}"
          "call" => <span class="badge" class.danger={not row.is_good_call}>{row.call}</span>
          else => "{table.cell_text(row, field)}"
        }
      }
    </data_table.Table>
    <data_table.Footer table={table}/>
  </div>
  if @opened is some(id) { <Review id={id} on.close={@opened = none}/> }
}
