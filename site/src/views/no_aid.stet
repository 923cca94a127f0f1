import icons { Icon }
import ../navigation
import ../state

// Stands in for a screen that has no group to show.
pub view NoAid() {
  <div class="empty">
    <Icon name={icons.house}/>
    if state.has_work {
      <h2>"No program is left for this work"</h2>
      <p>"The list of programs says what set each one aside."</p>
      <button class="primary" on.click={navigation.open(:programs)}>"See programs"</button>
    } else {
      <h2>"Tell us what you're planning first"</h2>
      <p>"Once you've ticked a job, we can look for rebates that go together."</p>
      <button class="primary" on.click={navigation.open(:home)}>"Choose the work"</button>
    }
  </div>
}
