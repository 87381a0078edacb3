// What moves on the trail map during a rehearsal.
import ../desk
import ../mountain { Run }
import ../plan { Lap }
import ../rehearsal { Whereabouts, exposed_runs, guests, share_ridden, share_swept, whereabouts }
import ../timetable { Timetable }
import ./crew
import ./playback
import ./terrain { Curve, Point, between, spot }

// The snow that's been swept so far, and the guests who are still on the hill.
pub view Progress(times: Timetable) {
  live exposed = exposed_runs(desk.plan, desk.sheet)

  for run in Run.all.filter(it => desk.plan.is_open(it)) {
    is_unswept = desk.sheet.unswept.has(run)
    lap: Lap = if desk.sheet.roped.has(run) { :early } else { :sweep }
    swept = if is_unswept { 0.0 } else { share_swept(lap, run, times, playback.minute) }
    shut: Int? = if is_unswept or @exposed.has(run) { none } else { times.all_in(lap, run.top) }
    <path class="swept" d={Curve(run).path()} pathLength="1" stroke-dasharray="{swept} 2"/>
    for at, share in guests(run, playback.minute, shut) key at {
      point = Curve(run).at(share)
      <circle
        class="guest on-{run.name}"
        class.missed={is_unswept or share < swept}
        cx={point.x}
        cy={point.y}
        r="5"
      />
    }
  }
}

pub view Patrol(times: Timetable) {
  live points =
    desk.sheet.slips.map(slip => point_of(whereabouts(slip, times, playback.minute), times))

  for who, point in @points key who {
    // Those who are in the same place stand side by side.
    ahead = @points[..who].count(other => other == point)
    aside = (F64(ahead) - F64(@points.count(other => other == point) - 1) / 2.0) * 24.0
    <g
      class="patroller"
      id="patroller-{who + 1}"
      transform="translate({Point { ..point, x: point.x + aside }.pair()})"
    >
      <circle r="14" style.fill={crew.color(who)}/>
      <text y="5.5">"{who + 1}"</text>
    </g>
  }
}

fn point_of(place: Whereabouts, times: Timetable) -> Point {
  match place {
    :skiing(lap, run) => Curve(run).at(share_swept(lap, run, times, playback.minute))
    :riding(lift) =>
      between(spot(:base), spot(lift.top), share_ridden(lift, times, playback.minute))
    :waiting(junction, _) | :holding(junction) | :ready(junction) => spot(junction)
    :done => spot(:base)
  }
}
