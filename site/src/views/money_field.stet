import ../navigation
import ../rules/catalog { Program }
import ../rules/job { Job }
import ../rules/money { Price, dollars, max_price, read_price }
import ../rules/purchase { Loss }
import ../state
import ../wording
import ./draft { draft }

// What a sum of money is for.
pub type Sum = price(Job) | approved(Program, Job)

fn Sum.label(self) -> Text {
  match self {
    :price(job) => "Price of the {job.noun}"
    :approved(_, job) => "Approved amount for the {job.noun}"
  }
}

// A sum is only taken once it's finished, so that "12k" can't leave $12 behind.
pub view MoneyField(sum: Sum) {
  live amount: Price? = match sum {
    :price(job) => state.entered.work.price(job)
    :approved(program, job) => state.progress.amount_of(program, job)
  }

  live loss: Loss? = if sum is :approved(program, job) {
    state.home.work.loss(program, job)
  } else {
    none
  }

  live in_use = @amount.map(kept => dollars(kept)) else "our estimate"
  live note_id: HtmlName = "money-note-{sum.label().replace(" ", "-")}"

  live entry = draft(@amount, text => parting_warning(text), on.finish: finish())

  fn parting_warning(text: Str) -> Text? {
    match sum {
      :price(job) if navigation.screen != :home =>
        "“{text}” isn't a price we can read, so we're using {@in_use} for the {job.noun}."
      :approved(program, job) if state.progress.has_approved(program, job) => {
        "{program.title()}: “{text}” isn't an amount we can read, so we're using {@in_use} for the {job.noun}."
      }
      else => none
    }
  }

  fn finish() {
    text = @entry.take_unfinished() else return
    @entry.clear_mistake()
    match (sum, read_price(text)) {
      (:price(job), some(price)) => state.set_price(job, price)
      (:approved(program, job), some(entered)) => state.set_amount(program, job, entered)
      (:approved(program, job), none) if text.is_blank() => state.set_amount(program, job, none)
      else => @entry.refuse(text)
    }
  }

  <div class="input">
    <span aria-hidden="true">"$"</span>
    <input
      inputmode="decimal"
      autocomplete="off"
      aria-label={sum.label()}
      aria-describedby={@note_id}
      aria-invalid={@entry.mistake is not none}
      value={
        @entry.unfinished else @entry.mistake else @amount.map(kept => kept.with_commas()) else ""
      }
      on.input={@entry.set(value)}
      on.change={finish()}
      on.blur={finish()}
    />
  </div>
  <small
    id={@note_id}
    class={if @entry.mistake is none { "muted" } else { "danger" }}
    aria-live="polite"
  >
    if @entry.mistake is not none {
      "Enter $1 to {dollars(max_price)}. Until then we'll use {@in_use}."
    } else if @loss is some(loss) {
      {wording.not_counted(loss)}
    } else {
      match sum {
        :price(job) if state.entered.work.is_quoted(job) => "Your price"
        :price(_) => "A typical price"
        :approved(_, _) if @amount is none => "We're using our estimate"
        :approved(_, _) => "Your amount. Empty it to use our estimate."
      }
    }
  </small>
}
