import ../navigation
import ../rules/days { day_name }
import ../rules/group { Group }
import ../rules/ledger { Ledger }
import ../rules/money { dollars }
import ../rules/terms { Payout }
import ../state
import ../wording
import ./program_sheet { ProgramLink }

pub view GroupCard(group: Group, rank: Int) {
  name = wording.group_name(rank)
  best = state.groups[0]
  shortfall = best.firm_total() - group.firm_total()
  is_chosen = rank == state.chosen_rank

  <article id="group-{rank + 1}" class="box" class.chosen={is_chosen} aria-label={name}>
    <header>
      <div class="row">
        <h3>{name}</h3>
        <span class="badge end" class.success={shortfall == 0}>
          if shortfall == 0 { "Most firm aid" } else { "{dollars(shortfall)} less" }
        </span>
      </div>
      <div><strong class="figure">{dollars(group.firm_total())}</strong> " firm"</div>
    </header>
    <Split aid={group.firm_aid}/>
    <Members group={group}/>
    <div class="part">
      <Demands group={group}/>
      if rank > 0 {
        <small class="difference muted">{wording.difference(best.firm, group.firm)}</small>
      }
    </div>
    <footer>
      <button
        class.primary={is_chosen}
        on.click={
          state.choose(rank)
          navigation.open(:checklist)
        }
      >
        if is_chosen { "See the checklist for {name}" } else { "Choose {name}" }
      </button>
    </footer>
  </article>
}

// The whole cost of the work, divided by who pays it and when.
view Split(aid: Ledger) {
  <div>
    <div class="cost-bar" aria-hidden="true">
      for payout in Payout.all {
        <span class={payout.name} style.flex-grow="{aid.paid_as(payout)}"></span>
      }
      <span class="yours" style.flex-grow="{aid.left_to_pay()}"></span>
    </div>
    <ul class="shares">
      for payout in Payout.all if aid.paid_as(payout) > 0 {
        <li>
          <span><i class={payout.name}></i>{payout.label}</span> " "
          <b>{dollars(aid.paid_as(payout))}</b>
        </li>
      }
      <li>
        <span><i class="yours"></i>"Your cost in the end"</span> " "
        <b>{dollars(aid.left_to_pay())}</b>
      </li>
    </ul>
  </div>
}

view Members(group: Group) {
  <div class="part">
    if group.firm.is_empty() {
      <p class="muted">"Nothing is firm until you've answered more questions."</p>
    }
    <ul class="firm">
      for program in group.firm {
        <li>
          <span><ProgramLink program={program}/></span> " "
          <b>{dollars(group.firm_aid.paid_by(program))}</b>
        </li>
      }
    </ul>
    if not group.possible.is_empty() {
      <ul class="hoped">
        for program in group.possible {
          <li>
            <span><ProgramLink program={program}/></span> " "
            <span class="is-possible">"Possible"</span>
          </li>
        }
        <li class="is-possible">
          <span>"Total if you qualify"</span> " " <b>{dollars(group.hoped_total())}</b>
        </li>
      </ul>
    }
  </div>
}

view Demands(group: Group) {
  checklist = group.checklist()

  <ul class="demands">
    for job in group.household.work.jobs() if not state.progress.is_bought(job) {
      <li class="earliest">
        <span>"Buy the {job.noun}"</span> " "
        <b>
          match state.schedule.earliest_purchase(job, checklist) {
            none => "Now"
            some(day) if day == state.schedule.today => "Now, once approved"
            some(day) => "From {day_name(day)}"
          }
        </b>
      </li>
    }
    <li>
      <span>"To pay when you buy"</span> " " <b>{dollars(group.firm_aid.due_at_purchase())}</b>
    </li>
  </ul>
}
