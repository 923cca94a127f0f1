// The screen on which she describes her home and her plans.
import ../state
import ./house { House }
import ./jobs { Jobs }

pub view Home() {
  <div class="with-aside">
    <div class="sections">
      <Jobs/>
    </div>
    <aside class="box" aria-label="Your results so far">
      <House work={state.home.work}/>
    </aside>
  </div>
}
