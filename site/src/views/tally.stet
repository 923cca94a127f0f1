// The running result, which follows her answers as she gives them.
import ../rules/catalog { Program }
import ../rules/money { dollars }
import ../state

pub view Tally() {
  live best = state.groups[0]
  live eligible = state.home.programs(:eligible).size
  live possible = state.home.programs(:possible).size

  <div class="tally">
    <p class="eyebrow">"Best firm total"</p>
    <p>
      <strong class="figure">{dollars(@best.firm_total())}</strong>
      " of {dollars(state.home.work.total_cost())}"
    </p>
    if not @best.possible.is_empty() {
      <p class="is-possible">"{dollars(@best.hoped_total())} with possible programs"</p>
    }
  </div>
  <div>
    <div class="pips" aria-hidden="true">
      for program in Program.all.sorted_by(program => Int(state.home.status(program))) {
        status = state.home.status(program)
        <span class="pip {status.name}" data-tip="{program.title()}: {status.label}"></span>
      }
    </div>
    <small class="counts muted">
      "{@eligible} eligible, {@possible} possible, {Program.all.size - @eligible - @possible} set aside"
    </small>
  </div>
}
