import icons { Icon }
import widgets/toasts
import ../navigation
import ../rules/money { dollars, max_price, read_price }
import ../rules/work { Job }
import ../state
import ../wording
import ./date_field { DateField }

pub view Jobs() {
  <section>
    <hgroup>
      <h2>"What work are you planning?"</h2>
      <p>
        "Tick each job. It starts at a typical price, which you can replace with your quote. If it can't wait, say when you have to buy it by."
      </p>
    </hgroup>
    <div class="jobs">
      for job in Job.all { <JobTile job={job}/> }
    </div>
  </section>
}

view JobTile(job: Job) {
  live is_planned = state.home.work.has(job)

  <div class="job" class.planned={@is_planned}>
    <label>
      <span class="picture"><JobIcon job={job}/></span>
      <span class="name">{job.label}</span>
      <input type="checkbox" checked={@is_planned} on.change={state.set_planned(job, checked)}/>
    </label>
    if @is_planned {
      <PriceField job={job}/>
      <DateField dated={:buy_by(job)}/>
      if state.schedule.passed_date(job, state.home.work) is some(day) {
        <small class="passed is-possible" role="status">{wording.date_passed(job, day)}</small>
      }
    } else {
      <small class="muted">"Typically {dollars(job.typical_price)}"</small>
    }
  </div>
}

// A price is only taken once it's finished, so that "12k" can't leave a price of $12 behind.
view PriceField(job: Job) {
  var unfinished: Text? = none
  var refused: Text? = none
  live price = state.home.work.price(job)

  // A mistyped entry mustn't hide a price that another tab has set since.
  task forget_mistake {
    restart on @price

    @refused = none
  }

  // The browser reports no change if the page or the field goes while she's typing.
  task finish_on_leaving {
    on_exit(() => leave())
    loop {
      await Window.wait_for(["visibilitychange", "pagehide"])
      finish()
    }
  }

  fn leave() {
    finish()
    if navigation.screen != :home and @refused is some(text) {
      warning =
        "“{text}” isn't a price we can read, so we're using {dollars(@price)} for the {job.noun}."
      toasts.show(warning, kind: :warning, duration: 15s)
    }
  }

  fn finish() {
    text = @unfinished.take() else return
    if read_price(text) is some(entered) {
      state.set_price(job, entered)
      @refused = none
    } else {
      @refused = text
    }
  }

  <div class="input">
    <span aria-hidden="true">"$"</span>
    <input
      inputmode="decimal"
      autocomplete="off"
      aria-label="Price of the {job.noun}"
      aria-describedby="price-note-{job.name}"
      aria-invalid={@refused is not none}
      value={@unfinished else @refused else @price.with_commas()}
      on.input={@unfinished = value}
      on.change={finish()}
      on.blur={finish()}
    />
  </div>
  <small
    id="price-note-{job.name}"
    class={if @refused is none { "muted" } else { "danger" }}
    aria-live="polite"
  >
    if @refused is not none {
      "Enter $1 to {dollars(max_price)}. Until then we'll use {dollars(@price)}."
    } else if state.home.work.is_quoted(job) {
      "Your price"
    } else {
      "A typical price"
    }
  </small>
}

view JobIcon(job: Job) {
  match job {
    :attic => <Icon name={icons.house}/>
    :walls => <Icon name={icons.brick_wall}/>
    :sealing => <Icon name={icons.wind}/>
    :heat_pump => <Icon name={icons.fan}/>
    :water_heater => <Icon name={icons.droplets}/>
    :panel => <Icon name={icons.zap}/>
  }
}
