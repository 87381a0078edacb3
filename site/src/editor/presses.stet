// An edit is made once, even if its control is clicked twice by accident.

// The second half of a double click would make the edit again, or take it back without the runs
// that it dropped. If the edit moved the rows, it would land on someone else's control.
pub fn is_first_click(click: PointerEvent) -> Bool { click.click_count < 2 }
