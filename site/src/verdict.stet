// Whether the sheet is ready to go up the hill, and if it isn't, why. readiness.stet proves what
// "Ready to print" means for the plan.
import ./mountain { Run }
import ./sheet { Sheet }

pub data Verdict { is_ready: Bool, words: Text }

pub fn Verdict.new(sheet: Sheet) -> Verdict {
  claim result.is_ready == (sheet.unswept.is_empty() and sheet.faults.is_empty())
  claim (result.words == "Ready to print") == result.is_ready

  if sheet.unswept.is_empty() and sheet.faults.is_empty() {
    return Verdict { is_ready: true, words: "Ready to print" }
  }

  gaps = sheet.faults.count(fault => fault.leg.run is none)
  closed = Run.all.count(run => sheet.faults.any(fault => fault.leg.run == run))
  troubles = [
    counted(sheet.unswept.size, "run unswept", "runs unswept"),
    counted(gaps, "gap", "gaps"),
    counted(closed, "closed run in use", "closed runs in use"),
  ].filter_map(it => it)

  Verdict { is_ready: false, words: troubles.join(", ") }
}

fn counted(count: Int, one: Str, several: Str) -> Text? {
  if count == 0 { none } else { count.with_noun(one, several) }
}
