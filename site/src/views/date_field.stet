import browser
import icons { Icon }
import ../instructions
import ../navigation
import ../rules/checklist { Step }
import ../rules/days { RecentDay, day_name, field_text, first_recent_day, read_day }
import ../rules/job { Job }
import ../state
import ../today
import ./draft { draft }

// What a date is for.
pub type Dated = buy_by(Job) | step(Step)

fn Dated.label(self) -> Str {
  match self {
    :buy_by(_) => "Buy by"
    :step(:obtain(_)) => "Ordered on"
    :step(:apply(_)) => "Applied on"
    :step(_) => "Bought on"
  }
}

fn Dated.subject(self) -> Text {
  match self {
    :buy_by(job) => job.label
    :step(step) => instructions.title(step)
  }
}

// A typed date is only taken once it's finished, since "26" passes through the 2nd on its way. One
// from the calendar is taken at once.
pub view DateField(dated: Dated) {
  var field: HTMLInputElement? = none
  var is_typing = false
  live day = match dated {
    :buy_by(job) => state.entered.work.buy_by(job)
    :step(step) => state.progress.date_of(step)
  }

  live note_id: HtmlName = "date-note-{dated.subject().replace(" ", "-")}"
  live entry = draft(@day, refusal => parting_warning(refusal), on.finish: finish())

  fn parting_warning(refusal: Str) -> Text? {
    own_screen: navigation.Screen = if dated is :buy_by(_) { :home } else { :checklist }
    if navigation.screen != own_screen { "{dated.subject()}: {refusal}" } else { none }
  }

  fn finish() {
    @is_typing = false

    // A date that's half typed has no text, just as a blank one has none.
    is_partial = @field is some(input) and input.validity.bad_input
    if @entry.unfinished is none and not is_partial { return }

    // A refused date gives way to the last good one, so that the field never shows what isn't used.
    if is_partial and @field is some(input) { input.value = @day.map(field_text) else "" }
    text = @entry.take_unfinished() else ""
    entered = read_day(text)
    today.refresh()
    if entered is none and (is_partial or text != "") {
      refuse("That date is incomplete, or isn't in the calendar.")
    } else if entered is some(early) and early < first_recent_day {
      refuse("We can't take a date before 2000. Enter the year in four digits.")
    } else if save(entered) {
      @entry.clear_mistake()
    } else if entered is some(future) {
      refuse("{day_name(future)} is after today.")
    } else {
      refuse("A ticked step keeps its date until you untick it.")
    }
  }

  fn save(entered: RecentDay?) -> Bool {
    match dated {
      :buy_by(job) => state.set_buy_by(job, entered)
      :step(step) => return state.set_date(step, entered)
    }

    true
  }

  // Clearing a date by its keys takes a press in each of its parts.
  fn clear() {
    @entry.set("")
    finish()
  }

  fn refuse(reason: Str) {
    outcome = if @day is some(kept) {
      "We're still using {day_name(kept)}."
    } else {
      "We haven't saved it."
    }

    @entry.refuse("{reason} {outcome}")
  }

  <div class="date-field">
    <label>
      <span>{dated.label()}</span>
      <input
        type="date"
        min={field_text(first_recent_day)}
        max={if dated is :buy_by(_) { "9999-12-31" } else { field_text(today.day) }}
        aria-label="{dated.label()}: {dated.subject()}"
        aria-describedby={@note_id}
        value={@entry.unfinished else @day.map(field_text) else ""}
        on.mount={@field = element.as<HTMLInputElement>()}
        on.keydown={if event.key == "Enter" { finish() } else { @is_typing = true }}
        on.pointerdown={@is_typing = false}
        on.input={@entry.set(value)}
        on.change={if not @is_typing { finish() }}
        on.blur={finish()}
      />
    </label>
    if @day is not none and dated is :buy_by(_) | :step(:obtain(_)) {
      <button
        class="ghost icon small screen-only"
        aria-label="Clear {dated.label()}: {dated.subject()}"
        on.click={clear()}
      >
        <Icon name={icons.x}/>
      </button>
    }
    <small id={@note_id} class="refusal danger screen-only" aria-live="polite">
      {@entry.mistake else ""}
    </small>
  </div>
}
