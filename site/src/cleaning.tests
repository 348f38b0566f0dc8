import ./camera { Signal }

// Cleans a camera that's a single row of pixels, and returns the columns that are kept.
fn kept(row: [Signal]) -> List<Int> {
  var image = Map<Cell, Signal>()
  for column, signal in row { image[Cell { column, row: 0 }] = signal }
  clean(image).map(hit => hit.cell.column)
}

test "a bright pixel and a glowing one keep each other" {
  expect kept([:light(0), :light(6), :light(3), :light(2)]) == [1, 2]
}

test "a pixel by itself is noise, however bright" {
  expect kept([:light(2), :light(90), :light(2)]) == []
}

test "pixels that only glow are noise" { expect kept([:light(5), :light(5), :light(5)]) == [] }

test "a dark pixel parts two lit ones, and dead ones don't" {
  expect kept([:light(9), :light(0), :light(9)]) == []
  expect kept([:light(9), :dead, :light(9)]) == [0, 2]
  expect kept([:light(9), :dead, :dead, :dead, :light(3)]) == [0, 4]
}

test "a dead pixel isn't taken for a lit one either" {
  expect kept([:dead, :light(9), :dead, :light(0)]) == []
}

test "only a pixel with three photons or more glows beside a dead one" {
  row: List<Signal> = [:light(2), :dead, :light(3), :light(9), :light(0), :dead, :dead]
  image =
    Map.of(List.filled_by(row.size, it => it), column => (Cell { column, row: 0 }, row[column]))
  expect image.keys().filter(cell => glows_beside_dead(image, cell)).map(it => it.column) == [2]
}

test "a partner can lie in any of the six directions, but not round a corner" {
  middle = Cell { column: 0, row: 0 }
  way = camera.directions[each(0..6)]
  line: List<(Cell, Signal)> = [(middle, Signal.light(6)), (way, Signal.dead)]
  expect clean(Map.of(line + [(way.step(way), Signal.light(3))], it => it)).size == 2
  for turn in camera.directions.filter(it => way.step(it).center().length() > 1.5 and it != way) {
    expect clean(Map.of(line + [(way.step(turn), Signal.light(3))], it => it)).is_empty()
  }
}

test "a row is cleaned as if its dead pixels had been cut out of it" (row: List<Signal>) {
  expect kept(row).map(column => row[column]) == {
    working = row.filter(signal => signal != :dead)
    kept(working).map(column => working[column])
  }
}
