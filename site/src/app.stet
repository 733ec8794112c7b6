// A bathtub on bedspring legs, which gravity walks down a street.
import ./panels/controls { Controls }
import ./panels/score { Score }
import ./scene/stage { Stage }

view Page() {
  <main>
    <header class="masthead"><h1>"The Bathtub Takes a Walk"</h1></header>
    <section class="stage" aria-label="The street"><Stage/><Score/></section>
    <div class="deck"><Controls/></div>
  </main>
}
