import site
import widgets/dialog
import widgets/tabs
import widgets/toasts
import widgets/tooltips
import ./navigation
import ./state
import ./views/compare { Compare }
import ./views/home { Home }
import ./views/masthead { Masthead }
import ./views/passed_dates { PassedDates }
import ./views/plan { Plan }
import ./views/program_sheet { ProgramSheet }
import ./views/programs { Programs }
import ./views/top_bar { TopBar }

const config = site.Config { base: "./" }

view Page() {
  <Masthead/>
  <TopBar/>
  <main class="page-width">
    <tabs.Panel id="screens" key={state.fresh_starts}>
      if navigation.screen != :home { <PassedDates/> }
      match navigation.screen {
        :home => <Home/>
        :programs => <Programs/>
        :compare => <Compare/>
        :checklist => <Plan/>
      }
    </tabs.Panel>
  </main>
  <footer class="small-print page-width">
    "Larch County and all of its programs are made up. Your answers stay in this browser."
  </footer>
  <ProgramSheet/>
  <dialog.ConfirmDialog/>
  <toasts.ToastList/>
  <tooltips.Tooltips/>
}
