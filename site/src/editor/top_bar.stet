// The page's title, whether the sheet is ready, and the buttons that act on the whole plan.
import icons { Icon }
import ../desk
import ../mountain

pub view TopBar() {
  <header class="top-bar">
    <h1><span class="badge-cross"><Icon name={icons.cross}/></span>"{mountain.name} sweep"</h1>
    <Verdict/>
    <div class="buttons">
      <button
        class="ghost icon"
        aria-label="Undo"
        data-tip="Undo"
        disabled={not desk.history.can_undo()}
        on.click={desk.undo_edit()}
      >
        <Icon name={icons.undo_2}/>
      </button>
      <button
        class="ghost icon"
        aria-label="Redo"
        data-tip="Redo"
        disabled={not desk.history.can_redo()}
        on.click={desk.redo_edit()}
      >
        <Icon name={icons.redo_2}/>
      </button>
      <button class="primary" on.click={desk.print()}><Icon name={icons.printer}/>"Print"</button>
    </div>
  </header>
}

view Verdict() {
  <p class="verdict" class.trouble={not desk.verdict.is_ready} role="status">
    if desk.verdict.is_ready {
      <Icon name={icons.check}/>
    } else {
      <Icon name={icons.triangle_alert}/>
    }
    {desk.verdict.words}
  </p>
}
