// The camera is a honeycomb of pixels, which is itself shaped like a hexagon.
import ./point { Point }

// How many pixels lie between the middle one and a corner.
pub const reach = 15

// How much of the sky one pixel is across.
pub const degrees_per_pixel = 0.16

// The rows of a honeycomb are closer together than the pixels in a row. This is also a pixel's
// area.
pub const row_height = 0.8660254037844386

// A place in the honeycomb. The columns slant, so each row starts half a pixel further right.
pub data Cell { column: Int, row: Int }

// What one pixel gives. Light is counted in photons, and can be below zero, since the sky's average
// glow has been taken off. A dead pixel has no number at all, so it can't pass for a dark one.
pub type Signal = dead | light(Int)

// What the camera recorded of one flash. A cell that isn't in it is past the camera's edge.
pub type Image = Map<Cell, Signal>

pub const directions: List<Cell> = [
  Cell { column: 1, row: 0 },
  Cell { column: 0, row: 1 },
  Cell { column: -1, row: 1 },
  Cell { column: -1, row: 0 },
  Cell { column: 0, row: -1 },
  Cell { column: 1, row: -1 },
]

pub fn Cell.center(self) -> Point {
  Point { x: F64(@column) + F64(@row) / 2.0, y: F64(@row) * row_height }
}

pub fn Cell.step(self, direction: Cell) -> Cell {
  Cell { column: @column + direction.column, row: @row + direction.row }
}

pub fn Cell.neighbors(self) -> List<Cell> { directions.map(direction => @step(direction)) }

// Every cell that's at most this many steps from the middle.
pub fn cells_within(steps: Int) -> List<Cell> {
  claim every cell: Cell { result.has(cell) == is_within(cell, steps) }
  claim every later in 0..result.size {
    every earlier in 0..later { result[earlier] != result[later] }
  }

  var found = List<Cell>()
  for row in -steps..=steps {
    for column in -steps..=steps {
      invariant is_listed_before(found, steps, row, column)

      if (column + row).abs() <= steps { found.push(Cell { column, row }) }
    }
  }

  found
}

pub spec fn is_within(cell: Cell, steps: Int) -> Bool {
  cell.column.abs() <= steps and cell.row.abs() <= steps and (cell.column + cell.row).abs() <= steps
}

// The cells that come before this place are each listed once, and no others are.
spec fn is_listed_before(found: [Cell], steps: Int, row: Int, column: Int) -> Bool {
  every cell: Cell {
    found.has(cell)
      == (is_within(cell, steps) and (cell.row < row or (cell.row == row and cell.column < column)))
  }
    and every later in 0..found.size {
      every earlier in 0..later { found[earlier] != found[later] }
    }
}

pub fn pixels() -> List<Cell> { cells_within(reach) }

expect pixels().size == 721

test "a pixel has six different neighbors, each one unit away" {
  cell = Cell { column: 4, row: -7 }
  expect Set.of(cell.neighbors()).size == 6
  for neighbor in cell.neighbors() {
    expect ((neighbor.center() - cell.center()).length() - 1.0).abs() < 1e-9
  }
}
