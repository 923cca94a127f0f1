import icons { Icon }
import site
import widgets/tabs
import widgets/toasts
import widgets/tooltips
import ./navigation
import ./views/compare { Compare }
import ./views/home { Home }
import ./views/plan { Plan }
import ./views/program_sheet { ProgramSheet }
import ./views/programs { Programs }
import ./views/top_bar { TopBar }

const config = site.Config { base: "./" }

view Page() {
  <header id="top" class="masthead page-width">
    <span class="logo"><Icon name={icons.house_plug}/></span>
    <hgroup>
      <h1>"Home Energy Rebate Finder"</h1>
      <p>"See which rebates you can claim together, and what to apply for before you buy."</p>
    </hgroup>
  </header>
  <TopBar/>
  <main class="page-width">
    <tabs.Panel id="screens">
      match navigation.screen {
        :home => <Home/>
        :programs => <Programs/>
        :compare => <Compare/>
        :checklist => <Plan/>
      }
    </tabs.Panel>
  </main>
  <footer class="small-print page-width">
    "Larch County and all of its programs are made up. Your answers stay in this browser."
  </footer>
  <ProgramSheet/>
  <toasts.ToastList/>
  <tooltips.Tooltips/>
}
