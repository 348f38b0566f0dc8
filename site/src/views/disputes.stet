// The flashes where the limits and the verdict disagree, each of which opens as in the logbook.
import fields
import extra/data_table
import ../desk
import ../judged { Judged }
import ../run { FlashId, FlashNumber, Night }
import ../wording
import ./history { Review }

data Row {
  name: Text,
  night: Night,
  number: FlashNumber,
  dispute: Text,
  completeness: Int,
  has_question_mark: Bool,
  stray_light: Int,
  tallest_bar: Int?,
  cause: Text,
}

Row is fields.Fields

fn Row.id(self) -> FlashId { FlashId { night: @night, number: @number } }

fn row_of(judged: Judged) -> Row {
  Judged { entry, figures } = judged
  Row {
    name: wording.flash_name(entry.id),
    night: entry.id.night,
    number: entry.id.number,
    dispute: if entry.verdict == :accepted {
      "Accepted, but fails"
    } else {
      "Rejected, but passes"
    },
    completeness: figures.completeness,
    has_question_mark: figures.has_question_mark,
    stray_light: figures.stray_light,
    tallest_bar: figures.tallest_bar,
    cause: wording.cause_name(entry.cause),
  }
}

pub view Disputes() {
  var opened: FlashId? = none

  live rows = desk.tried.disputed.map(it => row_of(it))
  live columns = [
    data_table.column("name", "Flash"),
    data_table.column("dispute", "Verdict"),
    data_table.column("completeness", "Completeness"),
    data_table.column("stray_light", "Stray light"),
    data_table.column("tallest_bar", "Tallest bar"),
    data_table.column("cause", "What it was"),
  ]
  live table = data_table.table(@rows, row => row.name, @columns, default_sort: "name")

  <div class="disputes">
    <h2>"Where limits and verdict disagree"</h2>
    <data_table.Table
      table={@table}
      label="Disagreements"
      empty="The limits don't disagree with any verdict."
    >
      view cell(row, field) {
        match field {
          "name" => <button class="link" on.click={@opened = row.id()}>{row.name}</button>
          "completeness" => "{row.completeness}%{if row.has_question_mark { "?" } else { "" }}"
          "stray_light" => "{row.stray_light}%"
          "tallest_bar" => "{wording.tallest_bar(row.tallest_bar)}"
          else => "{@table.cell_text(row, field)}"
        }
      }
    </data_table.Table>
    <data_table.Footer table={@table}/>
  </div>
  if @opened is some(id) { <Review id={id} on.close={@opened = none}/> }
}
