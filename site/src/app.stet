import widgets/tabs
import ./controls { Controls }
import ./gallery { Gallery }
import ./office
import ./workshop { Workshop }

table Output | label: Str {
  plan       | "Framed plan"
  model      | "Cardboard model"
}

view Page() {
  var output = Output.plan

  <title>"{office.title} · Half Hull Drawing Office"</title>
  <div class="office">
    <header class="masthead"><h1>"Half Hull " <small>"Drawing Office"</small></h1></header>
    <aside class="desk" aria-label="The boat"><Controls/></aside>
    <main class="wall">
      <div class="toolbar">
        <tabs.Tabs
          id="output"
          aria-label="What to make"
          items={Output.all}
          selected={@output}
          on.select={@output = value}
        >
          view label(choice) { {choice.label} }
        </tabs.Tabs>
      </div>
      <tabs.Panel id="output">
        match @output {
          :plan => <Gallery/>
          :model => <Workshop/>
        }
      </tabs.Panel>
    </main>
  </div>
}
