import widgets/tabs
import widgets/toasts
import ./controls { Controls }
import ./gallery { Gallery }
import ./office
import ./outputs { Output, TakeAway }
import ./workshop { Workshop }

view Page() {
  var output = Output.plan

  <title>"{office.title} · Half Hull Drawing Office"</title>
  <div class="office">
    <header class="masthead">
      <h1>"Half Hull " <small>"Drawing Office"</small></h1>
      <p class="muted">"Shape a boat, float her, hang her on the wall."</p>
    </header>
    <aside class="desk" aria-label="The boat"><Controls/></aside>
    <main class="wall">
      <div class="toolbar">
        <tabs.Tabs
          id="output"
          aria-label="What to make"
          items={Output.all}
          selected={@output}
          on.select={@output = value}
        >
          view label(choice) { {choice.label} }
        </tabs.Tabs>
        <TakeAway output={@output}/>
      </div>
      <tabs.Panel id="output">
        match @output {
          :plan => <Gallery/>
          :model => <Workshop/>
        }
      </tabs.Panel>
    </main>
    <toasts.ToastList/>
  </div>
}
