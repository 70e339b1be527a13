// Whether a site can still be roofed.
import ../testing/buildings { by_odo, with_finished }

// Each way in which one more finished job could leave the site.
fn ways_on(cathedral: Cathedral, site: Site, may_buttress: Bool) -> List<Cathedral> {
  var found = List<Cathedral>()
  for design in Design.all {
    if not cathedral.can_begin(site, design) { continue }
    for reuse in [none, Reuse.all.first_where(it => it.tier == design.tier)] {
      var next = cathedral
      next.add(site, Part { design, begun: by_odo, reached: 4, finished: by_odo, reuse })
      found.push(next)
    }
  }

  if may_buttress and cathedral.stack(site).next_buttresses() is some(design) {
    var next = cathedral
    next.buttress(site, Part { design, begun: by_odo, reached: 10, finished: by_odo })
    found.push(next)
  }

  found
}

// Tries every way of building on, until the site has at most this many sets of buttresses.
fn can_be_roofed(cathedral: Cathedral, site: Site, sets: Size) -> Bool {
  may_buttress = cathedral.stack(site).buttresses.size < sets
  cathedral.stack(site).is_roofed()
    or ways_on(cathedral, site, may_buttress).any(next => can_be_roofed(next, site, sets))
}

test "whatever is built on a site, its obstacle is what a search for a way to roof it finds" {
  set_time_limit(120s)
  site = each(Site.north_tower, Site.porch, Site.nave, Site.crossing)
  var to_try: List<Cathedral> = [Cathedral()]
  while to_try.pop() is some(cathedral) {
    fewest = [0, 1, 2].first_where(sets => can_be_roofed(cathedral, site, sets))
    expect cathedral.roof_obstacle(site) == match fewest {
      none => some(:dead_end)
      some(0) => none
      some(1) => some(:needs(:buttresses))
      else => some(:needs(:flying_buttresses))
    }

    if not cathedral.stack(site).is_roofed() { to_try.append(ways_on(cathedral, site, true)) }
  }
}

expect with_finished(:north_tower, [:rubble, :stout_wall]).roof_obstacle(:north_tower)
  == :needs(:buttresses)

expect with_finished(:nave, [:rubble, :stout_wall]).roof_obstacle(:nave) is none

test "an obstacle is put down to a reuse only if the part as it was drawn could have been roofed" {
  (design, blamed) = each<(Design, Reuse?)>((:stout_wall, none), (:glass_wall, :dovecote))
  var cathedral = with_finished(:crossing, [:rubble])
  cathedral.add(:crossing, Part { design, begun: by_odo, reached: 4 })
  cathedral.finish(:crossing, by_odo, :dovecote)
  doomed = cathedral.up_to_last_straw(:crossing) else panic("it could be roofed")
  expect doomed.parts.size == 2 and doomed.parts[1].reuse == blamed
}
