// Every payment behind a firm total, with its arithmetic.
import fields
import extra/data_table { column }
import ../rules/ledger { Ledger }
import ../rules/money { dollars }
import ../wording

data Row { job: Text, program: Text, working: Text, amount: Int, left: Int }

Row is fields.Fields

fn rows_of(aid: Ledger) -> List<Row> {
  aid.payments.sorted_by(payment => Int(payment.job)).map(payment => Row {
    job: "{payment.job.label}, {dollars(aid.work.cost(payment.job))}",
    program: payment.program.title(),
    working: wording.working(payment, aid.work),
    amount: payment.amount,
    left: Int(payment.unpaid) - payment.amount,
  })
}

pub view Breakdown(aid: Ledger) {
  // The rows can't be sorted, since each one carries on from the one above.
  live columns = [
    column("program", "Program", sortable: false),
    column("job", "For", sortable: false),
    column("working", "How it's worked out", sortable: false, cell_class: "wrap"),
    column("amount", "Aid", sortable: false),
    column("left", "Job's cost left", sortable: false),
  ]
  live table = data_table.table(rows_of(aid), row => "{row.job}: {row.program}", @columns)

  <div class="box">
    <data_table.Table table={@table} label="Payments">
      view cell(row, field) {
        match field {
          "amount" => <strong class="amount">{dollars(row.amount)}</strong>
          "left" => <span class="left muted">{dollars(row.left)}</span>
          "working" => <span class="working">{row.working}</span>
          else => "{@table.cell_text(row, field)}"
        }
      }
    </data_table.Table>
    <p class="sum">
      "{dollars(aid.work.total_cost())} of work, less {dollars(aid.total())} of firm aid, leaves you "
      <strong>{dollars(aid.left_to_pay())}</strong>
      " to pay."
    </p>
  </div>
}
