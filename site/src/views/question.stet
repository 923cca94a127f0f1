import ../rules/answers { Question }
import ../state

pub view QuestionField(question: Question) {
  live given = state.home.answers.to(question)
  live waiting = state.home.waiting_on(question).size

  <div
    id="question-{question.name}"
    class="question"
    role="radiogroup"
    aria-label={question.prompt}
  >
    <div class="prompt">
      <strong>{question.prompt}</strong>
      if @waiting > 0 {
        <small class="is-possible">
          "{@waiting.with_noun("program depends", "programs depend")} on this"
        </small>
      } else if state.has_work {
        <small class="muted">
          if @given is none { "Makes no difference for now" } else { "Answered" }
        </small>
      }
    </div>
    <div class="choices">
      for answer in question.choices() {
        <label>
          <input
            type="radio"
            name={question.name}
            checked={@given == answer}
            on.change={state.give_answer(answer)}
          />
          {answer.label}
        </label>
      }
      <label class="unsure">
        <input
          type="radio"
          name={question.name}
          checked={@given is none}
          on.change={state.withdraw_answer(question)}
        />
        "Not sure"
      </label>
    </div>
  </div>
}
