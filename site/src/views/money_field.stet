import widgets/toasts
import ../navigation
import ../rules/money { dollars, max_price, read_price }
import ../rules/work { Job }
import ../state

// A price is only taken once it's finished, so that "12k" can't leave a price of $12 behind.
pub view MoneyField(job: Job) {
  var unfinished: Text? = none
  var refused: Text? = none
  live price = state.home.work.price(job)

  // A mistyped entry mustn't hide a price that another tab has set since.
  task forget_mistake {
    restart on @price

    @refused = none
  }

  // The browser reports no change if the page or the field goes while she's typing.
  task finish_on_leaving {
    on_exit(() => leave())
    loop {
      await Window.wait_for(["visibilitychange", "pagehide"])
      finish()
    }
  }

  fn leave() {
    finish()
    if navigation.screen != :home and @refused is some(text) {
      warning =
        "“{text}” isn't a price we can read, so we're using {dollars(@price)} for the {job.noun}."
      toasts.show(warning, kind: :warning, duration: 15s)
    }
  }

  fn finish() {
    text = @unfinished.take() else return
    if read_price(text) is some(entered) {
      state.set_price(job, entered)
      @refused = none
    } else {
      @refused = text
    }
  }

  <div class="input">
    <span aria-hidden="true">"$"</span>
    <input
      inputmode="decimal"
      autocomplete="off"
      aria-label="Price of the {job.noun}"
      aria-describedby="price-note-{job.name}"
      aria-invalid={@refused is not none}
      value={@unfinished else @refused else @price.with_commas()}
      on.input={@unfinished = value}
      on.change={finish()}
      on.blur={finish()}
    />
  </div>
  <small
    id="price-note-{job.name}"
    class={if @refused is none { "muted" } else { "danger" }}
    aria-live="polite"
  >
    if @refused is not none {
      "Enter $1 to {dollars(max_price)}. Until then we'll use {dollars(@price)}."
    } else if state.home.work.is_quoted(job) {
      "Your price"
    } else {
      "A typical price"
    }
  </small>
}
