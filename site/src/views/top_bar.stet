// The tabs, which stay in view along with the best firm total.
import widgets/tabs
import ../navigation { Screen }
import ../rules/money { dollars }
import ../state

pub view TopBar() {
  <nav class="screen-only">
    <div class="bar page-width">
      <tabs.Tabs
        id="screens"
        aria-label="Steps"
        items={Screen.all}
        selected={navigation.screen}
        on.select={navigation.open(value)}
      >
        view label(screen) {
          <span class="ordinal" aria-hidden="true">"{Int(screen) + 1}"</span>
          {screen.label}
        }
      </tabs.Tabs>
      if state.has_work {
        <p class="running-total" role="status">
          "Best firm total " <strong>{dollars(state.groups[0].firm_total())}</strong>
        </p>
      }
    </div>
  </nav>
}
