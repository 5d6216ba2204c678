// Plans for the other tests to use.
import ./plan { Plan }
import ./strip { Strip }

// Each area is its name, its tone, its first dip and its last dip. These count from 1, as on the
// screen.
pub fn plan_of(patches: Str, dip_count: Size, areas: [(Str, Int, Int, Int)]) -> Plan {
  var built = Plan.new()
  built.set_strip(Strip.parse(patches))
  for _ in 1..dip_count { built.add_dip_after(0) }
  for index, (name, tone, first_dip, last_dip) in areas {
    built.add_area(name)
    built.set_tone(index, tone - 1)
    built.draw_before(index, first_dip - 1)
    built.varnish_after(index, last_dip - 1)
  }

  built
}

// An order that can give every area its target, with dips of 0:30, 1:30 and 2:00.
pub fn harbor() -> Plan {
  plan_of("30s 1m 2m 4m", 3, [
    ("Sky", 1, 1, 1),
    ("Sea", 3, 1, 2),
    ("Boat", 4, 1, 3),
    ("Mast", 3, 3, 3),
  ])
}
