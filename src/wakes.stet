// The wind directions in which a neighbor stands upwind of the tested turbine.
import ./units { Degrees, Direction, Meters }

pub type Coordinate = Meters where -100_000_000 <= it <= 100_000_000
pub type Diameter = Meters where 0 < it <= 1000

// The position is on any flat map in meters, such as UTM.
pub data Turbine { name: Text, east: Coordinate, north: Coordinate, rotor_diameter: Diameter }

// How far a wake matters, in rotor diameters of the turbine that makes it.
pub type Reach = Int where 1 <= it <= 1000

// The directions clockwise from `first` to `last`, both included. It may cross north.
pub data Sector { neighbor: Text, first: Direction, last: Direction }

pub fn Sector.covers(self, direction: Direction) -> Bool {
  claim result == (turn(@first, direction) <= turn(@first, @last))

  if @first <= @last { return @first <= direction <= @last }
  direction >= @first or direction <= @last
}

// How far it is clockwise from one direction to another, in tenths of a degree.
spec fn turn(start: Direction, end: Direction) -> Int { (end.units - start.units).floor_mod(3600) }

// Some direction is in none of the sectors.
pub spec fn has_free_direction(sectors: [Sector]) -> Bool {
  opaque
  any direction: Direction {
    every sector in sectors { not sector.covers(direction) }
  }
}

pub fn leaves_free_wind(sectors: [Sector]) -> Bool {
  claim result == has_free_direction(sectors)

  any tenths in 0..3600 {
    sectors.all(sector => not sector.covers(Degrees.units(tenths)))
  }
}

pub fn Turbine.stands_apart_from(self, other: Turbine) -> Bool {
  @east != other.east or @north != other.north
}

pub fn disturbed_sectors(tested: Turbine, neighbors: [Turbine], reach: Reach) -> List<Sector> {
  // Each neighbor that's near enough has its sector, and there are no others.
  claim every neighbor in neighbors {
    if is_near(tested, neighbor, reach) { result.has(disturbed_sector(tested, neighbor)) }
  }

  claim every sector in result {
    any neighbor in neighbors {
      is_near(tested, neighbor, reach) and sector == disturbed_sector(tested, neighbor)
    }
  }

  near = neighbors.filter(neighbor => is_within_reach(tested, neighbor, reach))
  near.map(neighbor => disturbed_sector(tested, neighbor))
}

// The neighbor is no more than `reach` of its own rotor diameters away.
pub spec fn is_near(tested: Turbine, neighbor: Turbine, reach: Reach) -> Bool {
  square(neighbor.east.units - tested.east.units)
      + square(neighbor.north.units - tested.north.units)
    <= square(neighbor.rotor_diameter.units * reach)
}

spec fn square(length: Int) -> Int { length * length }

// It compares exact squares, since a float's root can put a neighbor at the reach just beyond it.
fn is_within_reach(tested: Turbine, neighbor: Turbine, reach: Reach) -> Bool {
  claim result == is_near(tested, neighbor, reach)

  east: i128 = (neighbor.east - tested.east).units
  north: i128 = (neighbor.north - tested.north).units
  limit: i128 = (neighbor.rotor_diameter * reach).units
  east * east + north * north <= limit * limit
}

// The width is from IEC 61400-12-1, annex A. The edges are rounded outward, to exclude a reading
// that's in doubt.
pub fn disturbed_sector(tested: Turbine, neighbor: Turbine) -> Sector {
  require tested.stands_apart_from(neighbor)

  east = F64(neighbor.east - tested.east)
  north = F64(neighbor.north - tested.north)
  distance = (east * east + north * north).sqrt()
  bearing = east.atan2(north).to_degrees()
  width = 1.3 * (2.5 * F64(neighbor.rotor_diameter) / distance + 0.15).atan().to_degrees() + 10.0
  Sector {
    neighbor: neighbor.name,
    first: to_direction(bearing - width / 2.0, :floor),
    last: to_direction(bearing + width / 2.0, :ceiling),
  }
}

fn to_direction(angle: F64, rounding: Round) -> Direction {
  degrees = Degrees.from_float(angle, rounding) else panic("a sector's edge is within one turn")
  Degrees.units(degrees.units.floor_mod(3600))
}
