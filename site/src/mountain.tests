expect ways(:saddle, :midway_hut) == [[:high_road, :tea_road], [:sundog], [:keyhole, :lantern]]
expect ways(:base, :summit).is_empty()

test "a lower junction may be out of reach, on the far side of the hill" {
  expect Junction.raven_knob.leads_to(:beaver_pond)
  expect not Junction.larch_top.leads_to(:old_mine)
}

test "every junction is on a way from the summit to the base" (junction: Junction) {
  expect Junction.summit.leads_to(junction) and junction.leads_to(:base)
}
