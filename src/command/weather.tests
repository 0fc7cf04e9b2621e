// What the air and the neighbors' wakes do to a reading, and the columns that they take.
import server/scenarios
import /src/csv_files { Grid }
import ./cases {
  Neighbor, Terms, audit, one_poor_period, readings_csv, refused, run, usual_columns,
}

with scenarios

const sloping = Terms { curve: [(9, 2000), (11, 3000)], required_from: 10.0, required_to: 10.0 }
const corrected = Terms { ..sloping, reference_air_density: 1.225 }
const all_columns = "{usual_columns},humidity,pressure"

test "humidity that's written from 0 to 1 doesn't let icing through" {
  rows: List<Text> = [
    "00:00,running,10,270,2400,-3,0.95",
    "00:10,running,10,270,2400,2,1",
    "00:20,running,10,270,2400,-3,0",
    "00:30,running,10,270,2400,-3,1.01",
    "00:40,running,10,270,2400,2.1,0.95",
  ]
  expect run(sloping, readings_csv(rows, "{usual_columns},humidity"), output: "audit") == audit([
    "00:00,excluded,,icing_weather",
    "00:10,excluded,,icing_weather",
    "00:20,excluded,,icing_weather",
    "00:30,used,10.00,",
    "00:40,used,10.00,",
  ])
}

test "moist air is thinner than dry air, so less is promised in it" {
  terms = Terms { ..corrected, group_width: 0.01 }
  rows: List<Text> = [
    "00:00,running,10,270,2400,30,100,1013.2",
    "00:10,running,10,270,2400,30,50,1013.2",
    "00:20,running,10,270,2400,30,,1013.2",
    "00:30,running,10,270,2400,30,1,1013.2",
    "00:40,running,10,270,2400,30,100,",
  ]
  expect run(terms, readings_csv(rows, all_columns), output: "audit") == audit([
    "00:00,used,9.78,",
    "00:10,used,9.81,",
    "00:20,used,9.83,",
    "00:30,used,9.83,",
    "00:40,excluded,,missing_value",
  ])
}

test "with a reference density, a file with no pressure column is refused" {
  expect run(corrected, readings_csv(["00:00,running,10,270,2400,10"]))
    == refused("readings: there's no column called pressure")
}

test "a file is refused for lacking a column exactly if no reading could be used" {
  terms = each(sloping, corrected)
  column = each(0..8)
  var grid = Grid.of(readings_csv(["00:00,running,10,270,2400,15,50,1013.2"], all_columns))
  grid.rows[1][column] = ""
  with_blank = run(terms, grid.to_text(), output: "audit")
  name = grid.rows[0].remove(column)
  _ = grid.rows[1].remove(column)
  without = run(terms, grid.to_text(), output: "audit")
  grid.rows.truncate(1)
  header_only = run(terms, grid.to_text(), output: "audit")
  if with_blank == audit(["00:00,used,10.00,"]) {
    expect (without, header_only) == (with_blank, audit([]))
  } else {
    expect without == refused("readings: there's no column called {name}")
    expect header_only == without
  }
}

// The points of the grid are 560 m apart.
fn neighbors_at(points: [(Int, Int)]) -> List<Neighbor> {
  points.map(((x, y)) => Neighbor { name: "N", east: x * 560, north: y * 560 })
}

const all_but_west: List<(Int, Int)> = [(0, 1), (1, 1), (1, 0), (1, -1), (0, -1), (-1, -1), (-1, 1)]

test "a turbine with a wake in every direction is refused, whatever the readings" {
  terms = Terms { neighbors: neighbors_at(all_but_west + [(-1, 0)]) }
  expect run(terms, readings_csv(each(one_poor_period(), [])))
    == refused("contract: no wind direction is free of the neighbors' wakes")
}

test "with one side open, the wind from there is used" {
  terms = Terms { neighbors: neighbors_at(all_but_west), guaranteed_percent: 1.01 }
  readings = readings_csv([
    "00:00,running,12.5,247.4,1500,10",
    "00:10,running,12.5,247.5,2970,10",
    "00:20,running,12.5,292.5,2970,10",
    "00:30,running,12.5,292.6,2970,10",
  ])
  expect run(terms, readings, output: "audit") == audit([
    "00:00,excluded,,wake",
    "00:10,used,12.50,",
    "00:20,used,12.50,",
    "00:30,excluded,,wake",
  ])
}
