import widgets/shortcuts { Command }
import widgets/tabs
import widgets/toasts
import widgets/tooltips
import ./desk
import ./editor/playback
import ./editor/rehearsal_panel { RehearsalPanel }
import ./editor/routes_panel { RoutesPanel }
import ./editor/runs_panel { RunsPanel }
import ./editor/step { Step }
import ./editor/top_bar { TopBar }
import ./editor/trail_map { TrailMap }
import ./paper/form { Form }

type Shortcut = undo | redo

const commands = [
  Command { id: Shortcut.undo, label: "Undo", keys: "mod+z" },
  Command { id: Shortcut.redo, label: "Redo", keys: "mod+shift+z" },
]

fn run(shortcut: Shortcut) {
  match shortcut {
    :undo => desk.undo_edit()
    :redo => desk.redo_edit()
  }
}

view Page() {
  var listener = shortcuts.Listener()

  // The browser's own undo knows only of typing, and would spoil a name. So a field isn't left
  // these keys, and the browser's menus are led to the plan's history too.
  <main
    class="desk"
    on.keydown={
      press = KeyEvent { ..event, in_text_field: false }
      if @listener.press(press, commands) is some(shortcut) { run(shortcut) }
    }
    on.beforeinput={
      match event.input_type {
        "historyUndo" => run(:undo)
        "historyRedo" => run(:redo)
        else => return
      }
      event.prevent_default()
    }
  >
    <Editor/>
    <div class="tray" role="region" aria-label="Print preview" tabindex="0">
      <Form facts={desk.form_facts}/>
    </div>
  </main>
}

view Editor() {
  var step = Step.routes

  fn show(chosen: Step) {
    @step = chosen
    playback.rewind()
  }

  <div class="editor">
    <TopBar/>
    if desk.is_unreadable {
      <p class="alert warning" role="alert">
        "The saved plan couldn’t be read, so this is the sample one."
      </p>
    }
    <TrailMap step={@step}/>
    <div class="steps">
      <tabs.Tabs
        id="steps"
        aria-label="Steps"
        items={Step.all}
        selected={@step}
        on.select={show(value)}
      >
        view label(tab) { {tab.label} }
      </tabs.Tabs>
      <Yesterday/>
    </div>
    <tabs.Panel id="steps" class="panel">
      match @step {
        :runs => <RunsPanel/>
        :routes => <RoutesPanel/>
        :rehearsal => <RehearsalPanel/>
      }
    </tabs.Panel>
    <toasts.ToastList/>
    <tooltips.Tooltips popup_class="tip"/>
  </div>
}

view Yesterday() {
  if desk.plan == desk.yesterday {
    <small class="muted">"This is yesterday’s plan"</small>
  } else {
    <button class="ghost small" on.click={desk.back_to_yesterday()}>
      "Back to yesterday’s plan"
    </button>
  }
}
