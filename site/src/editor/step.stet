// The editor's tabs. Each one also decides what the map shows, and what a click on it does.
pub table Step | label: Str {
  runs         | "Open or close runs"
  routes       | "Edit routes"
  rehearsal    | "Rehearse"
}
