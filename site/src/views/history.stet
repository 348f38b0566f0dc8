// The logbook as a table, from which any judged flash can be opened again.
import fields
import extra/data_table
import widgets/dialog
import ../desk
import ../flash
import ../judged { Judged }
import ../run { FlashId, FlashNumber, Night }
import ../wording
import ./measures { Measures }
import ./outcome { Outcome }
import ./picture { Picture }

data Row {
  name: Text,
  order: Int,
  night: Night,
  number: FlashNumber,
  verdict: Text,
  judged: Text,
  completeness: Int,
  stray_light: Int,
  reading: Int,
  cause: Text,
  call: Text,
}

Row is fields.Fields

fn Row.id(self) -> FlashId { FlashId { night: @night, number: @number } }

fn row_of(order: Int, judged: Judged) -> Row {
  Judged { entry, figures } = judged
  Row {
    name: wording.flash_name(entry.id),
    order,
    night: entry.id.night,
    number: entry.id.number,
    verdict: wording.verdict(entry.verdict),
    judged: if entry.by_limits is none { "By hand" } else { "By limits" },
    completeness: figures.completeness,
    stray_light: figures.stray_light,
    reading: entry.reading,
    cause: wording.cause_name(entry.cause),
    call: if entry.is_good_call() { "Good call" } else { "Mistake" },
  }
}

pub view History() {
  var opened: FlashId? = none

  live rows =
    List.filled_by(desk.judged_flashes.size, index => row_of(index + 1, desk.judged_flashes[index]))
  live columns = [
    data_table.column("name", "Flash"),
    data_table.column("order", "Order"),
    data_table.column("verdict", "Verdict", filter: true),
    data_table.column("judged", "Judged", filter: true),
    data_table.column("completeness", "Completeness"),
    data_table.column("stray_light", "Stray light"),
    data_table.column("reading", "Reading"),
    data_table.column("cause", "What it was", filter: true),
    data_table.column("call", "Call", filter: true),
  ]
  live table = data_table.table(@rows, row => "{row.order}", @columns, default_sort: "-order")

  <div class="history">
    <div class="row">
      <data_table.Filter table={@table} field="verdict"/>
      <data_table.Filter table={@table} field="judged"/>
      <data_table.Filter table={@table} field="cause"/>
      <data_table.Filter table={@table} field="call"/>
    </div>
    <data_table.Table
      table={@table}
      label="Logbook"
      empty="Each flash that you judge will be listed here."
    >
      view cell(row, field) {
        match field {
          "name" => <button class="link" on.click={@opened = row.id()}>{row.name}</button>
          "completeness" => "{row.completeness}%"
          "stray_light" => "{row.stray_light}%"
          "reading" => "{wording.percent(row.reading)}"
          "call" => <span class="badge" class.danger={row.call == "Mistake"}>{row.call}</span>
          else => "{@table.cell_text(row, field)}"
        }
      }
    </data_table.Table>
    <data_table.Footer table={@table}/>
  </div>
  if @opened is some(id) { <Review id={id} on.close={@opened = none}/> }
}

pub view Review(id: FlashId, on.close) {
  effect = desk.book.effect_of(id) else return
  judged = flash.observe(desk.book.seed, id)
  judge = if effect.entry.by_limits is none { "you" } else { "your limits" }

  <dialog.Dialog class="review" aria-label={wording.flash_name(id)} on.close={on.close()}>
    <header>
      <hgroup>
        <h2>{wording.flash_name(id)}</h2>
        <p>{wording.ring_line(judged.circle, desk.photons_of(judged))}</p>
      </hgroup>
      <button on.click={on.close()}>"Close"</button>
    </header>
    <div class="review-body">
      <div class="review-picture"><Picture flash={judged}/></div>
      <div class="stack">
        <Measures flash={judged}/>
        <h3>"Its effect, as things stood when {judge} judged it"</h3>
        <div><Outcome effect={effect}/></div>
      </div>
    </div>
  </dialog.Dialog>
}
