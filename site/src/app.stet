import icons { Icon }
import site
import widgets/tooltips
import ./views/home { Home }

const config = site.Config { base: "./" }

view Page() {
  <header class="masthead page-width">
    <span class="logo"><Icon name={icons.house_plug}/></span>
    <hgroup>
      <h1>"Home Energy Rebate Finder"</h1>
      <p>"See which rebates you can claim together, and what to apply for before you buy."</p>
    </hgroup>
  </header>
  <main class="page-width"><Home/></main>
  <footer class="small-print page-width">
    "Larch County and all of its programs are made up. Your answers stay in this browser."
  </footer>
  <tooltips.Tooltips/>
}
