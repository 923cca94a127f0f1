// The checklist for the group that she has chosen.
import icons { Icon }
import ../instructions
import ../navigation
import ../rules/checklist { Stage }
import ../rules/money { dollars }
import ../rules/warnings
import ../state
import ../wording
import ./last_day { MostUrgent }
import ./no_aid { NoAid }
import ./purchases { UnlistedPurchases }
import ./step_row { StepRow }
import ./typical_prices { TypicalPrices }

pub view Plan() {
  if not state.has_aid {
    <div class="sections"><NoAid/><UnlistedPurchases/></div>
    return
  }

  <div class="with-aside">
    <div class="sections">
      <section>
        <hgroup>
          <h2>"Your checklist for {wording.group_name(state.chosen_rank)}"</h2>
          <p>
            "A step unlocks once those that it depends on are ticked, even if others above it aren't."
          </p>
        </hgroup>
        <Cautions/>
        <ol class="stages">
          for stage in Stage.all {
            steps = state.plan.steps.filter(step => step.stage() == stage)
            if steps.is_empty() { continue }
            <li class="stage">
              <h3>{stage.title}</h3>
              <ul class="box">
                for step in steps key instructions.title(step) { <StepRow step={step}/> }
              </ul>
            </li>
          }
        </ol>
      </section>
      <UnlistedPurchases/>
    </div>
    <Summary/>
  </div>
}

view Cautions() {
  at_stake = state.home.programs(:possible)
    .filter(program => program.needs_approval() or program.terms().payout == :discount)

  if state.has_choice_changed {
    <div class="caution" role="status">
      <span>"The group that you chose has changed, so this list is for the closest one now."</span>
      <button class="small screen-only" on.click={state.choose(state.chosen_rank)}>
        "Use this group"
      </button>
    </div>
  }
  for program in state.chosen.programs() {
    rivals = warnings.rivals_taken(state.progress, program, state.home)
    if rivals.is_empty() { continue }
    <div class="caution" role="alert">
      <span>
        <strong class="clash">
          "{program.title()} can't be combined with {wording.titles(rivals)}, which you've already gone for."
        </strong>
        " Choose another group."
        // A discount that she took can't be withdrawn.
        if not rivals.any(rival => state.progress.has_discount_from(rival)) {
          " Or withdraw what you sent, and leave that out under Programs."
        }
      </span>
    </div>
  }
  if not at_stake.is_empty() {
    <div class="caution">
      <span class="at-stake">
        "Settle your open questions before you buy, or it will be too late for {wording.titles(at_stake)}."
      </span>
      <button class="small screen-only" on.click={navigation.open(:home)}>"Answer them"</button>
    </div>
  }
}

view Summary() {
  steps = state.plan.steps
  done = steps.count(step => state.progress.is_done(step, state.home.work))

  <aside class="box" aria-label="Summary">
    <div>
      <div class="eyebrow">"Firm total for {wording.group_name(state.chosen_rank)}"</div>
      <strong class="figure">{dollars(state.chosen.firm_total())}</strong>
      " of {dollars(state.home.work.total_cost())}"
    </div>
    <TypicalPrices/>
    <MostUrgent/>
    <div>
      <progress aria-label="Steps done" value={done} max={steps.size}></progress>
      <small class="done-count muted">"{done} of {steps.size} steps done"</small>
    </div>
    <button class="screen-only" on.click={Window.print()}>
      <Icon name={icons.printer}/>"Print this checklist"
    </button>
  </aside>
}
