import widgets/tabs
import widgets/toasts
import widgets/tooltips
import ./desk
import ./editor/routes_panel { RoutesPanel }
import ./editor/runs_panel { RunsPanel }
import ./editor/step { Step }
import ./editor/top_bar { TopBar }
import ./editor/trail_map { TrailMap }
import ./paper/form { Form }

view Page() {
  <main class="desk">
    <Editor/>
    <div class="tray" role="region" aria-label="Print preview" tabindex="0">
      <Form plan={desk.plan} sheet={desk.sheet} day={desk.today}/>
    </div>
  </main>
}

view Editor() {
  var step = Step.routes

  <div class="editor">
    <TopBar/>
    <TrailMap step={@step}/>
    <tabs.Tabs
      id="steps"
      class="steps"
      aria-label="Steps"
      items={Step.all}
      selected={@step}
      on.select={@step = value}
    >
      view label(tab) { {tab.label} }
    </tabs.Tabs>
    <tabs.Panel id="steps" class="panel">
      match @step {
        :runs => <RunsPanel/>
        :routes => <RoutesPanel/>
      }
    </tabs.Panel>
    <toasts.ToastList/>
    <tooltips.Tooltips/>
  </div>
}
