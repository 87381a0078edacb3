import ./desk
import ./editor/runs_panel { RunsPanel }
import ./editor/top_bar { TopBar }
import ./paper/form { Form }

view Page() {
  <main class="desk">
    <div class="editor">
      <TopBar/>
      <div class="panel"><RunsPanel/></div>
    </div>
    <div class="tray" role="region" aria-label="Print preview" tabindex="0">
      <Form plan={desk.plan} sheet={desk.sheet} day={desk.today}/>
    </div>
  </main>
}
