import ../instructions
import ../rules/checklist { Step }
import ../rules/days { day_name }
import ../rules/deadlines { most_urgent }
import ../state

pub view LastDay(step: Step) {
  if step is :obtain(paper)
      and state.progress.date_of(step) is not none
      and state.schedule.paper_day(paper) is some(day) {
    <small class="timing expected">"Expected on {day_name(day)}"</small>
  }

  at = state.plan.steps.find(step) else return
  day = state.last_days[at] else return

  <small class="timing last-day"><Deadline step={step} day={day}/></small>
  if step is :collect(_) and day < state.schedule.today {
    <small class="ask">
      "It's still counted, but ask the office whether you can claim it late."
    </small>
  }
}

pub view MostUrgent() {
  at = most_urgent(state.last_days) else return
  day = state.last_days[at] else panic("the most urgent step has a last day")
  step = state.plan.steps[at]

  <div class="most-urgent">
    <div class="eyebrow">"Most urgent"</div>
    <div>{instructions.title(step)}</div>
    <div class="timing"><Deadline step={step} day={day}/></div>
  </div>
}

view Deadline(step: Step, day: Int) {
  if step is :obtain(_) { "Last day to order: " } else { "Last day: " }
  {day_name(day)}
  if day < state.schedule.today { " " <span class="badge danger overdue">"Overdue"</span> }
}
