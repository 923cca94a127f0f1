// The whole catalog, with where her household stands on each program.
import fields
import extra/data_table { FilterOption, column }
import ../rules/catalog { Program }
import ../rules/household { Household, Status }
import ../rules/money { dollars }
import ../state
import ../wording
import ./program_sheet { ProgramLink }

data Row {
  program: Program,
  title: Text,
  office: Text,
  offer: Text,
  status: Status,
  reason: Text,
  worth: Int?,
}

Row is fields.Fields

fn row_for(household: Household, program: Program) -> Row {
  status = household.status(program)
  Row {
    program,
    title: program.title(),
    office: program.terms().office.label,
    offer: wording.offer(program),
    status,
    reason: wording.reason(household, program),
    worth: if status is :eligible | :possible | :left_out {
      household.aid_from([program])
    } else {
      none
    },
  }
}

pub view Programs() {
  live rows = Program.all.map(program => row_for(state.home, program))
  live statuses = Status.all.map(status => FilterOption { value: status.name, label: status.label })
  live columns = [
    column("title", "Program", cell_class: "wrap", also_shows: ["office"]),
    column("offer", "Pays", sortable: false, cell_class: "wrap"),
    column("status", "Status", options: @statuses, cell_class: "wrap", also_shows: ["reason"]),
    column("worth", "On its own"),
  ]
  live table =
    data_table.table(@rows, row => row.program.name, @columns, default_sort: "status,-worth")

  <div class="sections">
    <section>
      <hgroup>
        <h2>"Where you stand on all {Program.all.size} programs"</h2>
        <p>
          "Each amount is what that program would pay you on its own. Don't add them up, since some cancel or reduce others."
        </p>
      </hgroup>
      <div class="box">
        <data_table.Toolbar table={@table}/>
        <data_table.Table table={@table} label="Programs">
          view cell(row, field) { <Cell row={row} field={field}/> }
        </data_table.Table>
      </div>
    </section>
  </div>
}

view Cell(row: Row, field: Str) {
  match field {
    "title" => <div class="two-lines">
      <strong><ProgramLink program={row.program}/></strong><small>{row.office}</small>
    </div>
    "offer" => "{row.offer}"
    "status" => <div class="two-lines">
      <span
        class="badge"
        class.success={row.status == :eligible}
        class.warning={row.status == :possible}
      >
        {row.status.label}
      </span>
      <small class="reason">{row.reason}</small>
    </div>
    else => if row.worth is some(worth) {
      <strong class="worth" class.is-possible={row.status == :possible}>{dollars(worth)}</strong>
    }
  }
}
