expect ways(:saddle, :midway_hut) == [[:high_road, :tea_road], [:sundog], [:keyhole, :lantern]]
expect ways(:base, :summit).is_empty()

test "a lower junction may be out of reach, on the far side of the hill" {
  expect Junction.raven_knob.leads_to(:beaver_pond)
  expect not Junction.larch_top.leads_to(:old_mine)
}

test "every junction is on a way from the summit to the base" (junction: Junction) {
  expect Junction.summit.leads_to(junction) and junction.leads_to(:base)
}

// Read off the trail map by hand, since the proofs take the table of runs as it's written.
table lower_but_out_of_reach(from: Junction) -> List<Junction> {
  :saddle      => [:raven_knob, :old_mine]
  :raven_knob  => [:larch_top]
  :bowl_floor  => [:larch_top, :old_mine]
  :larch_top   => [:old_mine]
  :old_mine    => [:midway_hut, :beaver_pond]
  :beaver_pond => [:creek_bridge]
  else         => []
}

test "each junction leads to just those that the map shows" {
  (from, to) = (each(Junction.all), each(Junction.all))
  expect from.leads_to(to)
    == (from.height >= to.height and not lower_but_out_of_reach(from).has(to))
}
