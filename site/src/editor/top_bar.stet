// The page's title, whether the sheet is ready, and the buttons that act on the whole plan.
import icons { Icon }
import ../desk
import ../mountain

pub view TopBar() {
  <header class="top-bar">
    <h1><span class="badge-cross"><Icon name={icons.cross}/></span>"{mountain.name} sweep"</h1>
    <Verdict/>
    <div class="buttons">
      <button
        class="ghost icon"
        aria-label="Undo"
        data-tip="Undo"
        disabled={not desk.history.can_undo()}
        on.click={desk.undo_edit()}
      >
        <Icon name={icons.undo_2}/>
      </button>
      <button
        class="ghost icon"
        aria-label="Redo"
        data-tip="Redo"
        disabled={not desk.history.can_redo()}
        on.click={desk.redo_edit()}
      >
        <Icon name={icons.redo_2}/>
      </button>
      <button class="primary" on.click={Window.print()}><Icon name={icons.printer}/>"Print"</button>
    </div>
  </header>
}

view Verdict() {
  live gaps = desk.sheet.faults.count(fault => fault.leg.run is none)
  live closed = desk.plan.closed.count(run => desk.sheet.faults.any(fault => fault.leg.run == run))
  live troubles = [
    counted(desk.sheet.unswept.size, "run unswept", "runs unswept"),
    counted(@gaps, "gap", "gaps"),
    counted(@closed, "closed run in use", "closed runs in use"),
  ].filter_map(it => it)

  <p class="verdict" class.trouble={not @troubles.is_empty()} role="status">
    if @troubles.is_empty() {
      <Icon name={icons.check}/>
      "Ready to print"
    } else {
      <Icon name={icons.triangle_alert}/>
      {@troubles.join(", ")}
    }
  </p>
}

fn counted(count: Int, one: Str, several: Str) -> Text? {
  if count == 0 { none } else { count.with_noun(one, several) }
}
