import icons { Icon }
import ../rules/job { Job }
import ../rules/money { dollars }
import ../state
import ../wording
import ./date_field { DateField }
import ./money_field { MoneyField }

pub view Jobs() {
  <section>
    <hgroup>
      <h2>"What work are you planning?"</h2>
      <p>
        "Tick each job. It starts at a typical price, which you can replace with your quote. If it can't wait, say when you have to buy it by."
      </p>
    </hgroup>
    <div class="jobs">
      for job in Job.all { <JobTile job={job}/> }
    </div>
  </section>
}

view JobTile(job: Job) {
  live is_planned = state.home.work.has(job)

  <div class="job" class.planned={@is_planned}>
    <label>
      <span class="picture"><JobIcon job={job}/></span>
      <span class="name">{job.label}</span>
      <input type="checkbox" checked={@is_planned} on.change={state.set_planned(job, checked)}/>
    </label>
    if @is_planned {
      <MoneyField sum={:price(job)}/>
      <DateField dated={:buy_by(job)}/>
      if state.schedule.passed_date(job, state.entered.work) is some(day) {
        <small class="passed is-possible" role="status">{wording.date_passed(job, day)}</small>
      }
    } else {
      <small class="muted">"Typically {dollars(job.typical_price)}"</small>
    }
  </div>
}

view JobIcon(job: Job) {
  match job {
    :attic => <Icon name={icons.house}/>
    :walls => <Icon name={icons.brick_wall}/>
    :sealing => <Icon name={icons.wind}/>
    :heat_pump => <Icon name={icons.fan}/>
    :water_heater => <Icon name={icons.droplets}/>
    :panel => <Icon name={icons.zap}/>
  }
}
