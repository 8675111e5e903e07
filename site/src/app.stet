import ./controls { Controls }
import ./office
import ./sheet { Sheet }

view Page() {
  <div class="office">
    <header class="masthead"><h1>"Half Hull " <small>"Drawing Office"</small></h1></header>
    <main class="wall"><Sheet plan={office.plan} name="Marigold" finish={:parchment}/></main>
    <aside class="desk" aria-label="The boat"><Controls/></aside>
  </div>
}
