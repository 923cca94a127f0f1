// The screen on which she describes her home and her plans.
import ../navigation
import ../rules/answers { Question }
import ../state
import ./house { House }
import ./jobs { Jobs }
import ./question { QuestionField }
import ./tally { Tally }

pub view Home() {
  <div class="with-aside">
    <div class="sections">
      <Jobs/>
      <section>
        <hgroup>
          <h2>"Tell us about your home"</h2>
          <p>
            "Skip anything you're not sure of. A program that depends on it stays possible, and out of your firm total."
          </p>
        </hgroup>
        <div class="box">
          for question in Question.all { <QuestionField question={question}/> }
        </div>
      </section>
    </div>
    <aside class="box" aria-label="Your results so far">
      <House work={state.home.work}/>
      if state.has_work {
        <Tally/>
        <div class="row">
          <button on.click={navigation.open(:programs)}>"See programs"</button>
          <button class="primary" on.click={navigation.open(:compare)}>"Compare groups"</button>
        </div>
      } else {
        <hgroup>
          <h2>"What could you get back?"</h2>
          <p>
            "Some rebates cancel each other, and many are lost if you buy too soon. Tick a job, and we'll sort them out."
          </p>
        </hgroup>
      }
    </aside>
  </div>
}
