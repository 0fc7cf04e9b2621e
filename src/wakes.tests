const tested = Turbine { name: "T1", east: 450_000, north: 6_250_000, rotor_diameter: 80 }

// The sector of a neighbor with a 100 m rotor, this many meters east and north.
fn sector_at(east: Int, north: Int, reach: Reach = 20) -> Sector? {
  neighbor = Turbine {
    name: "T2",
    east: tested.east + Meters(east),
    north: tested.north + Meters(north),
    rotor_diameter: 100,
  }

  disturbed_sectors(tested, [neighbor], reach).first()
}

// At five diameters the standard gives 1.3 * atan(0.65) + 10 = 52.93 degrees.
test "a sector is centered on the neighbor's bearing" {
  expect sector_at(500, 0) == Sector { neighbor: "T2", first: 63.5, last: 116.5 }
  expect sector_at(0, -500) == Sector { neighbor: "T2", first: 153.5, last: 206.5 }
  expect sector_at(-500, 0) == Sector { neighbor: "T2", first: 243.5, last: 296.5 }
  expect sector_at(300, 400) == Sector { neighbor: "T2", first: 10.4, last: 63.4 }
}

test "a sector can cross north" {
  sector = sector_at(0, 500) else panic("it's in reach")
  expect sector == Sector { neighbor: "T2", first: 333.5, last: 26.5 }
  expect sector.covers(333.5) and sector.covers(0) and sector.covers(26.5)
  expect not (sector.covers(333.4) or sector.covers(180) or sector.covers(26.6))
}

test "a neighbor beyond the reach disturbs nothing" {
  expect sector_at(2000, 0) == Sector { neighbor: "T2", first: 75, last: 105 }
  expect sector_at(2001, 0) is none
  expect sector_at(2001, 0, reach: 21) is not none
}

// In floats, the distance of 1,714 m came out as 1714.0000000000002.
test "a neighbor that's exactly at the reach disturbs the wind" {
  neighbor = Turbine {
    name: "T2",
    east: tested.east + 1028.4,
    north: tested.north + 1371.2,
    rotor_diameter: 85.7,
  }

  expect disturbed_sectors(tested, [neighbor], 20).size == 1
  expect disturbed_sectors(tested, [Turbine { ..neighbor, east: neighbor.east + 0.01 }], 20) == []
}

type Offset = Int where -1400 <= it <= 1400

test "wind from a neighbor is disturbed, and wind toward it isn't" (east: Offset, north: Offset) {
  if east == 0 and north == 0 { return }
  sector = sector_at(east, north) else panic("it's in reach")
  bearing = 90.0 - F64(north).atan2(F64(east)).to_degrees()
  expect sector.covers(to_direction(bearing, :half_even))
  expect not sector.covers(to_direction(bearing + 180.0, :half_even))
}

// It measures each wind's angle from the neighbor by a dot product, and works out no bearing.
test "a sector has the standard's width, for any neighbor" (neighbor: Turbine, is_close: Bool) {
  east = if is_close { neighbor.east % 3000 } else { neighbor.east }
  north = if is_close { neighbor.north % 3000 } else { neighbor.north }
  if east == 0 and north == 0 { return }
  origin = Turbine { ..tested, east: 0, north: 0 }
  sector = disturbed_sector(origin, Turbine { ..neighbor, east, north })
  expect sector.neighbor == neighbor.name

  distance = F64(east).hypot(F64(north))
  half_width =
    0.65 * (2.5 * F64(neighbor.rotor_diameter) / distance + 0.15).atan().to_degrees() + 5.0
  for tenths in 0..3600 {
    wind = (F64(tenths) / 10.0).to_radians()
    along = (wind.sin() * F64(east) + wind.cos() * F64(north)) / distance
    angle = along.clamp(-1.0, 1.0).acos().to_degrees()
    is_covered = sector.covers(Degrees.units(tenths))
    if angle <= half_width { expect is_covered }
    if angle > half_width + 0.1 { expect not is_covered }
  }
}
