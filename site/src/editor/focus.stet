// Where an edit leaves the keyboard. The ids that it's sent to are spelled only here, and count
// people from 1, as the slips and the page's other ids do.
import ../mountain { Run }

// The `tabindex` of an element that can have the focus, but isn't a control or a stop of Tab. When
// a control that has the focus goes, the nearest of these round it takes over. Space and Enter do
// nothing there, and Tab goes on from it.
pub const resting_place = -1

pub fn row_id(who: Size) -> HtmlName { "route-{who + 1}" }
pub fn name_id(who: Size) -> HtmlName { "name-{who + 1}" }
pub fn early_lap_id(who: Size) -> HtmlName { "early-lap-{who + 1}" }
pub fn run_rest_id(run: Run) -> HtmlName { "rest-{run.name}" }
