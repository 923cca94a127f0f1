// The page's title, and the buttons that replace the whole household.
import icons { Icon }
import widgets/dialog
import widgets/menus
import ../navigation
import ../rules/entered { EnteredHousehold }
import ../rules/examples { Example }
import ../state

pub view Masthead() {
  <header id="top" class="masthead page-width">
    <span class="logo"><Icon name={icons.house_plug}/></span>
    <hgroup>
      <h1>"Home Energy Rebate Finder"</h1>
      <p>"See which rebates you can claim together, and what to apply for before you buy."</p>
    </hgroup>
    <div class="row screen-only">
      <menus.Menu>
        view label() { "Try an example" <Icon name={icons.chevron_down}/> }
        for example in Example.all {
          <menus.MenuItem on.click={start_with(example.household())}>
            {example.label}
          </menus.MenuItem>
        }
      </menus.Menu>
      <button class="ghost" on.click={start_with(EnteredHousehold {})}>"Start over"</button>
    </div>
  </header>
}

action start_with(household: EnteredHousehold) {
  skip if running

  if state.has_own_entries {
    detail = "Your answers, prices, dates and ticked steps will be lost."
    is_sure = await dialog.confirm(
      "Clear what you've entered?",
      detail,
      accept: "Clear it",
      is_destructive: true,
    )
    if not is_sure { return }
  }

  state.start_with(household)
  if not state.has_work { navigation.open(:home) }
}
