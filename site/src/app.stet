// First Showing checks films against a festival's premiere rules.
import icons { Icon }
import router
import site
import widgets/tooltips
import ./views/film_screen { FilmScreen }
import ./views/overview { Overview }

// The screen is named in the query string, so the page works from any folder of any static host.
const config = site.Config { base: "./" }

view Page() {
  <div class="shell">
    <header>
      <a class="brand" href="?"><Icon name={icons.clapperboard}/>"First Showing"</a>
    </header>
    <main class="flow">
      if router.query("film") is some(id) {
        <FilmScreen key={id} id={id.to_int()}/>
      } else {
        <Overview/>
      }
    </main>
    <tooltips.Tooltips/>
  </div>
}
