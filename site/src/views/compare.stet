// The best few groups, side by side.
import ../rules/money { dollars }
import ../rules/most_aid { most_aid }
import ../state
import ../wording
import ./breakdown { Breakdown }
import ./group_card { GroupCard }
import ./no_aid { NoAid }
import ./question { QuestionField }
import ./typical_prices { TypicalPrices }

pub view Compare() {
  if not state.has_aid {
    <div class="sections"><CostOfHurrying/><NoAid/></div>
    return
  }

  <div class="sections">
    <section>
      <hgroup>
        if state.groups.size == 1 {
          <h2>"Your best group"</h2>
          <p>
            "You can claim these together, and on your answers so far there's no trade-off to weigh."
          </p>
        } else {
          <h2>"Your best {state.groups.size} groups"</h2>
          <p>
            "The programs in a group can be claimed together. The groups exclude each other, so choose one."
          </p>
        }
      </hgroup>
      <CostOfHurrying/>
      <TypicalPrices/>
      <div class="groups">
        for rank, group in state.groups key rank { <GroupCard group={group} rank={rank}/> }
        <WorthAnswering/>
      </div>
    </section>
    if not state.chosen.firm.is_empty() { <Arithmetic/> }
  </div>
}

view CostOfHurrying() {
  more = state.unhurried_total - state.groups[0].firm_total()

  if more > 0 {
    <p class="if-you-wait">
      "If you could wait, you'd get {dollars(state.unhurried_total)}, which is {dollars(more)} more."
    </p>
  }
}

// Looking at another group's figures doesn't change which one she has chosen.
view Arithmetic() {
  var picked = state.chosen_rank
  live shown = if @picked < state.groups.size { @picked } else { 0 }

  <section>
    <div class="row">
      <h2>"How {wording.group_name(@shown)} adds up"</h2>
      if state.groups.size > 1 {
        <div class="segmented end screen-only" role="group" aria-label="Group to explain">
          for rank in 0..state.groups.size {
            <button aria-pressed={rank == @shown} on.click={@picked = rank}>
              {wording.group_name(rank)}
            </button>
          }
        </div>
      }
    </div>
    <Breakdown aid={state.groups[@shown].firm_aid}/>
  </section>
}

// The questions are picked once, so that one doesn't vanish from under her as she answers it.
view WorthAnswering() {
  var questions = state.home.questions_by_stake()
  live most = most_aid(state.home).total

  // There may be none at first, until a program is brought back or another tab drops an answer.
  task pick_once_there_are_some {
    run while @questions.is_empty()
    restart on state.home

    @questions = state.home.questions_by_stake()
  }

  if not @questions.is_empty() {
    <aside class="box screen-only" aria-label="Worth answering">
      <hgroup>
        <h3>"Worth answering"</h3>
        <p>"The most aid hangs on these, and an answer could change your groups."</p>
      </hgroup>
      if @most > state.groups[0].firm_total() {
        <p class="up-to is-possible">
          "Depending on your answers, you could get up to {dollars(@most)}."
        </p>
      }
      for question in @questions[..min(3, @questions.size)] { <QuestionField question={question}/> }
    </aside>
  }
}
