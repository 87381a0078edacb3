// A plain model of the editor and its form, written from SPEC.md and README.md. All that it shares
// with the page is the mountain's tables.
import ./mountain { Junction, Lift, Run }

pub data Person { name: Text, lift: Lift, runs: List<Run> }
pub data Draft { crew: List<Person>, closed: List<Run>, start: Text }

pub fn Draft.sample() -> Draft {
  Draft {
    crew: [
      Person("Anouk", :summit_chair, [:skyline, :high_road, :larch_glade, :meadow]),
      Person("Bashir", :summit_chair, [:skyline, :sundog, :main_street]),
      Person("Cleo", :summit_chair, [:headwall, :the_gully, :home_run]),
      Person("Dmitri", :summit_chair, [:cornice, :ore_chute, :prospector, :home_run]),
      Person("Esme", :raven_chair, [:wingtip, :lantern, :main_street]),
      Person("Finn", :larch_tow, [:tea_road, :snowshoe, :meadow]),
    ],
    closed: [:keyhole, :last_light, :cutoff],
    start: "16:00",
  }
}

pub fn Person.new(name: Str, lift: Lift, runs: [Run]) -> Person { Person { name, lift, runs } }

fn reaches(from: Junction, to: Junction) -> Bool {
  from == to or Run.all.any(run => run.bottom == to and reaches(from, run.top))
}

pub fn Person.add(edit self, run: Run) {
  @runs.retain(it => reaches(it.bottom, run.top) or reaches(run.bottom, it.top))
  @runs.push(run)
  @runs.sort_by(it => -it.top.height)
  if not reaches(@lift.top, run.top) { @lift = :summit_chair }
}

pub fn Person.ride(edit self, lift: Lift) {
  @lift = lift
  @runs.retain(it => reaches(lift.top, it.top))
}

pub fn Draft.flip(edit self, run: Run) {
  @closed = Run.all.filter(it => @closed.has(it) != (it == run))
}

fn Person.junctions(self) -> List<Junction> {
  Junction.all.filter(
    it => it == @lift.top or it == :base or @runs.any(run => it == run.top or it == run.bottom)
  )
}

// Each junction that they pass with the next, and their run between the two if they have one.
pub fn Person.stretches(self) -> List<(Junction, Junction, Run?)> {
  passed = @junctions()
  List.filled_by(
    passed.size - 1,
    at => (passed[at], passed[at + 1], @runs.first_where(run => run.top == passed[at])),
  )
}

// This only knows ASCII names.
pub fn Draft.heading(self, who: Int) -> Text {
  names = @crew.map(it => it.name.words().list().join(" "))
  with_numbers = List.filled_by(names.size, at => if names[at] == "" {
    "Patroller {at + 1}"
  } else {
    "{names[at]} ({at + 1})"
  })

  alike = (names + with_numbers).count(it => it.equals_no_case_ascii(names[who]))
  if names[who] == "" or alike > 1 { with_numbers[who] } else { names[who] }
}

pub fn Draft.unswept(self) -> List<Run> {
  Run.all.filter(run => not @closed.has(run) and not @crew.any(it => it.runs.has(run)))
}

pub fn Draft.no_open_way(self) -> List<Text> {
  var no_way_in = List<Text>(), no_way_out = List<Text>(), lines = List<Text>()
  for run in Run.all.filter(it => not @closed.has(it)) {
    if not @is_served(run.top) { no_way_in.push(run.label) }
    if not @leads_home(run.bottom) { no_way_out.push(run.label) }
  }

  if not no_way_in.is_empty() {
    lines.push("No open way from a lift to {listed(no_way_in)}.")
  }

  if not no_way_out.is_empty() {
    lines.push("No open way to the base from {listed(no_way_out)}.")
  }

  named = Set.of(no_way_in + no_way_out).size
  if named == 1 { lines.push("Close it, or open a way.") }
  if named > 1 { lines.push("Close them, or open a way.") }
  lines
}

fn Draft.is_served(self, junction: Junction) -> Bool {
  Lift.all.any(lift => lift.top == junction)
    or Run.all.any(run => run.bottom == junction and not @closed.has(run) and @is_served(run.top))
}

fn Draft.leads_home(self, junction: Junction) -> Bool {
  junction == :base
    or Run.all.any(run => run.top == junction and not @closed.has(run) and @leads_home(run.bottom))
}

pub fn Draft.faults(self) -> List<Text> {
  var lines = List<Text>()
  for who, person in @crew {
    for (from, to, taken) in person.stretches() {
      match taken {
        none => lines.push("{@heading(who)} has a gap from {from.label} to {to.label}.")
        some(run) => if @closed.has(run) {
          lines.push("{@heading(who)} is sent down {run.label}, which is closed.")
        }
      }
    }
  }

  lines
}

pub fn Draft.gap_count(self) -> Int {
  @crew.sum(it => it.stretches().count(stretch => stretch.2 is none))
}

pub fn Draft.verdict(self) -> Text {
  (unswept, gaps) = (@unswept().size, @gap_count())
  closed = @closed.count(run => @crew.any(it => it.runs.has(run)))
  var parts = List<Text>()
  if unswept > 0 { parts.push("{unswept.with_noun("run")} unswept") }
  if gaps > 0 { parts.push(gaps.with_noun("gap")) }
  if closed > 0 { parts.push("{closed.with_noun("closed run")} in use") }
  if parts.is_empty() { "Ready to print" } else { parts.join(", ") }
}

// A slip's heading, any stamp, its lift, and then each stop and leg.
pub fn Draft.slip(self, who: Int, yesterday: Draft) -> List<Text> {
  person = @crew[who]
  var lines: List<Text> = [@heading(who)]
  if @is_stamped(who, yesterday) { lines.push("New route") }
  lines.push("Ride {person.lift.label}")
  for (from, to, taken) in person.stretches() {
    lines += @stop(who, from)
    lines.push(match taken {
      none => "Gap: no run to {to.label}"
      some(run) if @closed.has(run) => "Closed: {run.label}"
      some(run) => run.label
    })
  }

  lines + @stop(who, :base)
}

fn Draft.is_stamped(self, who: Int, yesterday: Draft) -> Bool {
  person = @crew[who]
  (now, then) = (@places_of(person.name), yesterday.places_of(person.name))
  is_alone = not person.name.is_blank() and now.size == 1 and then.size == 1
  if not is_alone and now != then { return true }
  earlier = yesterday.crew[if is_alone { then[0] } else { who }]
  earlier.lift != person.lift or earlier.runs != person.runs
}

fn Draft.places_of(self, name: Str) -> List<Int> {
  places = List.filled_by(@crew.size, who => Int(who))
  places.filter(who => @crew[who].name.trim().equals_no_case_ascii(name.trim()))
}

fn Draft.stop(self, owner: Int, junction: Junction) -> List<Text> {
  var lines = @waits(owner, junction)
  var in_trouble = List<Text>()
  for who, colleague in @crew {
    if who == owner or not colleague.junctions().has(junction) { continue }
    if @has_trouble_above(colleague, junction) { in_trouble.push(@heading(who)) }
  }

  if not in_trouble.is_empty() {
    lines.push("{listed(in_trouble)} may not get here. Radio the leader.")
  }

  runs = @unswept().filter(run => run.bottom == junction).map(run => "{run.label}")
  if not runs.is_empty() { lines.push("Unswept above: {listed(runs)}") }
  lines
}

fn Draft.has_trouble_above(self, person: Person, junction: Junction) -> Bool {
  person.stretches().any(((from, _, taken)) => {
    from.height > junction.height and (taken is none or @closed.any(run => taken == run))
  })
}

fn Draft.waits(self, owner: Int, junction: Junction) -> List<Text> {
  var awaited = List<Text>(), lines = List<Text>()
  for who, colleague in @crew {
    for run in colleague.runs.filter(it => who != owner and it.bottom == junction) {
      awaited.push(@heading(who))
      lines.push("for {@heading(who)} off {run.label}")
    }
  }

  if awaited.is_empty() { return [junction.label] }
  if junction != :base { return ["Wait {junction.label}"] + lines }
  ["Wait Base", "for {listed(awaited)}"]
}

fn listed(names: [Text]) -> Text {
  match names {
    [only] => only
    [first, second] => "{first} and {second}"
    else => "{names[0]}, {listed(names[1..])}"
  }
}
