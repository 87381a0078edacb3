// A plain model of the editor and its form, written from SPEC.md and README.md. All that it shares
// with the page is the mountain's tables and the names of the laps.
import ./mountain { Junction, Lift, Run }
import ./plan { Lap }

pub data Way { lift: Lift, runs: List<Run> }
pub data Person { name: Text, sweep: Way, early: Way? = none }
pub data Draft { crew: List<Person>, closed: List<Run>, start: Text }

pub fn Draft.sample() -> Draft {
  Draft {
    crew: [
      Person("Anouk", :summit_chair, [:skyline, :high_road, :larch_glade, :meadow]),
      Person("Bashir", :summit_chair, [:skyline, :sundog, :main_street]),
      Person("Cleo", :summit_chair, [:headwall, :the_gully, :home_run]),
      Person("Dmitri", :summit_chair, [:cornice, :ore_chute, :prospector, :home_run]),
      Person("Esme", :raven_chair, [:wingtip, :lantern, :main_street]),
      Person("Finn", :larch_tow, [:tea_road, :snowshoe, :meadow]),
    ],
    closed: [:keyhole, :last_light, :cutoff],
    start: "16:00",
  }
}

pub fn Person.new(name: Str, lift: Lift, runs: [Run]) -> Person {
  Person { name, sweep: Way { lift, runs } }
}

pub fn Person.way(self, lap: Lap) -> Way? {
  if lap == :early { @early } else { @sweep }
}

fn reaches(from: Junction, to: Junction) -> Bool {
  from == to or Run.all.any(run => run.bottom == to and reaches(from, run.top))
}

pub fn Way.add(edit self, run: Run) {
  @runs.retain(it => reaches(it.bottom, run.top) or reaches(run.bottom, it.top))
  @runs.push(run)
  @runs.sort_by(it => -it.top.height)
  if not reaches(@lift.top, run.top) { @lift = :summit_chair }
}

pub fn Way.ride(edit self, lift: Lift) {
  @lift = lift
  @runs.retain(it => reaches(lift.top, it.top))
}

pub fn Draft.flip(edit self, run: Run) {
  @closed = Run.all.filter(it => @closed.has(it) != (it == run))
}

fn Way.junctions(self) -> List<Junction> {
  Junction.all.filter(
    it => it == @lift.top or it == :base or @runs.any(run => it == run.top or it == run.bottom)
  )
}

// Each junction that they pass with the next, and their run between the two if they have one.
pub fn Way.stretches(self) -> List<(Junction, Junction, Run?)> {
  passed = @junctions()
  List.filled_by(
    passed.size - 1,
    at => (passed[at], passed[at + 1], @runs.first_where(run => run.top == passed[at])),
  )
}

// This only knows ASCII names.
pub fn Draft.heading(self, who: Int) -> Text {
  names = @crew.map(it => it.name.words().list().join(" "))
  with_numbers = List.filled_by(names.size, at => if names[at] == "" {
    "Patroller {at + 1}"
  } else {
    "{names[at]} ({at + 1})"
  })

  alike = (names + with_numbers).count(it => it.equals_no_case_ascii(names[who]))
  if names[who] == "" or alike > 1 { with_numbers[who] } else { names[who] }
}

// In the editor's order.
pub fn Draft.ways(self) -> List<Way> {
  @crew.flat_map(it => [Lap.sweep, Lap.early].filter_map(lap => it.way(lap)))
}

fn Draft.runs_on(self, lap: Lap) -> List<Run> {
  Run.all.filter(run => @crew.any(it => it.way(lap) is some(way) and way.runs.has(run)))
}

pub fn Draft.unswept(self) -> List<Run> {
  taken = @ways().flat_map(it => it.runs)
  Run.all.filter(run => not @closed.has(run) and not taken.has(run))
}

fn Draft.roped(self) -> List<Run> {
  others = @closed + @runs_on(:sweep)
  @runs_on(:early).filter(run => not others.has(run))
}

fn Draft.holds(self, who: Int) -> Bool {
  person = @crew[who]
  left = person.sweep.junctions().filter(it => it != :base)
  person.early is not none
    or @runs_on(:early).any(run => person.sweep.runs.has(run))
    or @roped().any(run => left.has(run.bottom))
}

// Every unbroken route of open runs.
pub fn Draft.open_ways(self) -> List<Way> {
  var begun = Lift.all.map(lift => Way { lift, runs: [] }), whole = List<Way>()
  while begun.pop() is some(way) {
    reached = way.runs.last()?.bottom else way.lift.top
    if reached == :base { whole.push(way) }
    for run in Run.all.filter(it => it.top == reached and not @closed.has(it)) {
      begun.push(Way { ..way, runs: way.runs + [run] })
    }
  }

  whole
}

pub fn Draft.new_early_lap(self) -> Way {
  unswept = @unswept()
  var ways = @open_ways()
  most = ways.map(it => it.runs.count(run => unswept.has(run))).max()
  ways.retain(it => most == it.runs.count(run => unswept.has(run)))
  fewest = ways.map(it => it.runs.sum(run => run.minutes)).min()
  ways.retain(it => fewest == it.runs.sum(run => run.minutes))
  for run in Run.all {
    if ways.any(it => it.runs.has(run)) { ways.retain(it => it.runs.has(run)) }
  }

  ways.pop() else Way { lift: :summit_chair, runs: [] }
}

table ride_minutes(lift: Lift) -> Int {
  :summit_chair => 12
  :raven_chair  => 9
  :larch_tow    => 6
}

fn longest_way_to(junction: Junction, runs: [Run]) -> Int {
  runs
      .filter(it => it.bottom == junction)
      .map(it => longest_way_to(it.top, runs) + it.minutes)
      .max()
    else 0
}

fn Draft.clock(self, lap: Lap, junction: Junction, less: Int = 0) -> Text? {
  if @gap_count() > 0 { return none }

  start = (try @start[..2].to_int()) * 60 + (try @start[3..].to_int())
  var minute = start + longest_way_to(junction, @runs_on(lap)) - less
  if lap == :early {
    rides = @crew.filter(it => it.early is not none).map(it => ride_minutes(it.sweep.lift))
    minute -= longest_way_to(:base, @runs_on(lap)) + (try rides.max())
  }

  minute = minute.floor_mod(24 * 60)
  "{(minute / 60).zero_pad(2)}:{(minute % 60).zero_pad(2)}"
}

pub fn Draft.early_lap_lines(self) -> List<Text> {
  var people = List<Text>(), tops = List<Junction>()
  for who, person in @crew {
    way = person.early else continue
    people.push(@heading(who))
    tops.push(way.lift.top)
  }

  highest = tops.max_by(it => it.height) else return []
  var lines: List<Text> = ["Early lap: {listed(people)}"]
  if (@clock(:early, highest), @clock(:early, :base)) is (some(from), some(to)) {
    lines[0].add(", {from} to {to}")
  }

  roped = @roped()
  ropes = roped.map(run => run.label + (@clock(:early, run.top).map(at => " {at}") else ""))
  if not ropes.is_empty() { lines.push("Roped: {listed(ropes)}") }
  for lift in Lift.all.filter(it => @is_shut(it)) {
    lines.push(match @clock(:early, lift.top, less: ride_minutes(lift)) {
      some(at) => "Shut the {lift.label} to guests by {at}."
      none => "Shut the {lift.label} to guests early."
    })
  }

  holders =
    List.filled_by(@crew.size, who => Int(who)).filter(who => @holds(who)).map(who => @heading(who))
  lines + ["Radio {listed(holders)} when the early lap is down."]
}

fn Draft.is_shut(self, lift: Lift) -> Bool {
  open = Run.all.count(run => run.top == lift.top and not @closed.has(run))
  open > 0 and open == @roped().count(run => run.top == lift.top)
}

pub fn Draft.keep_off_lines(self) -> List<Text> {
  for_guests = Draft { ..self, closed: @closed + @roped() }
  Lift.all
    .filter(lift => not for_guests.leads_home(lift.top) and not @is_shut(lift))
    .map(lift => "Keep guests off the {lift.label}. Every way down from it is closed or roped.")
}

pub fn Draft.no_open_way(self) -> List<Text> {
  var no_way_in = List<Text>(), no_way_out = List<Text>(), lines = List<Text>()
  for run in Run.all.filter(it => not @closed.has(it)) {
    if not @is_served(run.top) { no_way_in.push(run.label) }
    if not @leads_home(run.bottom) { no_way_out.push(run.label) }
  }

  if not no_way_in.is_empty() {
    lines.push("No open way from a lift to {listed(no_way_in)}.")
  }

  if not no_way_out.is_empty() {
    lines.push("No open way to the base from {listed(no_way_out)}.")
  }

  named = Set.of(no_way_in + no_way_out).size
  if named == 1 { lines.push("Close it, or open a way.") }
  if named > 1 { lines.push("Close them, or open a way.") }
  lines
}

fn Draft.is_served(self, junction: Junction) -> Bool {
  Lift.all.any(lift => lift.top == junction)
    or Run.all.any(run => run.bottom == junction and not @closed.has(run) and @is_served(run.top))
}

fn Draft.leads_home(self, junction: Junction) -> Bool {
  junction == :base
    or Run.all.any(run => run.top == junction and not @closed.has(run) and @leads_home(run.bottom))
}

pub fn Draft.faults(self) -> List<Text> {
  @faults_on(:early).map(line => "Early lap: {line}") + @faults_on(:sweep)
}

fn Draft.faults_on(self, lap: Lap) -> List<Text> {
  var lines = List<Text>()
  for who, person in @crew {
    way = person.way(lap) else continue
    for (from, to, taken) in way.stretches() {
      match taken {
        none => lines.push("{@heading(who)} has a gap from {from.label} to {to.label}.")
        some(run) => if @closed.has(run) {
          lines.push("{@heading(who)} is sent down {run.label}, which is closed.")
        }
      }
    }
  }

  lines
}

pub fn Draft.gap_count(self) -> Int {
  @ways().sum(it => it.stretches().count(stretch => stretch.2 is none))
}

pub fn Draft.verdict(self) -> Text {
  (unswept, gaps) = (@unswept().size, @gap_count())
  closed = @closed.count(run => @ways().any(it => it.runs.has(run)))
  var parts = List<Text>()
  if unswept > 0 { parts.push("{unswept.with_noun("run")} unswept") }
  if gaps > 0 { parts.push(gaps.with_noun("gap")) }
  if closed > 0 { parts.push("{closed.with_noun("closed run")} in use") }
  if parts.is_empty() { "Ready to print" } else { parts.join(", ") }
}

// A slip's heading, any stamp, and then each lap's lift, stops and legs.
pub fn Draft.slip(self, who: Int, yesterday: Draft) -> List<Text> {
  var lines: List<Text> = [@heading(who)]
  if @is_stamped(who, yesterday) { lines.push("New route") }
  lines + @lap_lines(who, :early) + @lap_lines(who, :sweep)
}

fn Draft.lap_lines(self, who: Int, lap: Lap) -> List<Text> {
  way = @crew[who].way(lap) else return []
  var lines: List<Text> = ["Ride {way.lift.label}"]
  if lap == :sweep and @holds(who) {
    lines.push("Hold until the leader radios that the early lap is down.")
  }

  for (from, to, taken) in way.stretches() {
    lines += @stop(who, lap, from)
    match taken {
      none => lines.push("Gap: no run to {to.label}")
      some(run) if @closed.has(run) => lines.push("Closed: {run.label}")
      some(run) if lap == :sweep => lines.push(run.label)
      some(run) if @roped().has(run) => lines += ["Rope off {run.label}", "{run.label}"]
      some(run) => lines.push("{run.label} (stays open)")
    }
  }

  lines + @stop(who, lap, :base)
}

fn Draft.is_stamped(self, who: Int, yesterday: Draft) -> Bool {
  person = @crew[who]
  (now, then) = (@places_of(person.name), yesterday.places_of(person.name))
  is_alone = not person.name.is_blank() and now.size == 1 and then.size == 1
  if not is_alone and now != then { return true }
  earlier = yesterday.crew[if is_alone { then[0] } else { who }]
  earlier.sweep != person.sweep or earlier.early != person.early
}

fn Draft.places_of(self, name: Str) -> List<Int> {
  places = List.filled_by(@crew.size, who => Int(who))
  places.filter(who => @crew[who].name.trim().equals_no_case_ascii(name.trim()))
}

fn Draft.stop(self, owner: Int, lap: Lap, junction: Junction) -> List<Text> {
  var lines = @waits(owner, lap, junction)
  if @clock(lap, junction) is some(time) { lines.insert(0, time) }
  var in_trouble = List<Text>()
  for who, colleague in @crew {
    way = colleague.way(lap) else continue
    if who == owner or not way.junctions().has(junction) { continue }
    is_late = lap == :sweep and colleague.early is some(early) and @has_trouble_above(early, :base)
    if is_late or @has_trouble_above(way, junction) { in_trouble.push(@heading(who)) }
  }

  if not in_trouble.is_empty() {
    lines.push("{listed(in_trouble)} may not get here. Radio the leader.")
  }

  runs = @unswept().filter(run => run.bottom == junction).map(run => "{run.label}")
  if not runs.is_empty() { lines.push("Unswept above: {listed(runs)}") }
  lines
}

fn Draft.has_trouble_above(self, way: Way, junction: Junction) -> Bool {
  way.stretches().any(((from, _, taken)) => {
    from.height > junction.height and (taken is none or @closed.any(run => taken == run))
  })
}

fn Draft.waits(self, owner: Int, lap: Lap, junction: Junction) -> List<Text> {
  var awaited = List<Text>(), lines = List<Text>()
  for who, colleague in @crew {
    way = colleague.way(lap) else continue
    for run in way.runs.filter(it => who != owner and it.bottom == junction) {
      awaited.push(@heading(who))
      lines.push("for {@heading(who)} off {run.label}")
    }
  }

  if awaited.is_empty() { return [junction.label] }
  if junction != :base { return ["Wait {junction.label}"] + lines }
  ["Wait Base", "for {listed(awaited)}"]
}

fn listed(names: [Text]) -> Text {
  match names {
    [only] => only
    [first, second] => "{first} and {second}"
    else => "{names[0]}, {listed(names[1..])}"
  }
}
