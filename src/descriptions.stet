// Grids and arrays as they're written in JSON.
import codec
import error
import json { Json }
import time
import ./axes { Axis, Coordinate, PerAxis, per_axis }
import ./grids { Cell, Fill, Format, Grid, PointCount, Points, max_points }
import ./layouts { Array, Layout, Order }
import ./numbers

// `fill` is the bytes of a missing cell, in hex.
pub data CellJson is Json { size: Int, format: Format, fill: Text }

// An axis has either `values`, or `start`, `step` and `count`. A step in time is in seconds.
pub data AxisJson<T> {
  values: List<T>? = none,
  start: T? = none,
  step: F64? = none,
  count: PointCount? = none,
}

pub AxisJson<T: Json> is Json

pub data AxesJson is Json {
  time: AxisJson<time.Timestamp>,
  depth: AxisJson<F64>,
  latitude: AxisJson<F64>,
  longitude: AxisJson<F64>,
}

pub data GridJson is Json { cell: CellJson, axes: AxesJson }
pub data ArrayJson is Json { cell: CellJson, order: Order, axes: AxesJson }

pub fn invalid(field: Str, reason: error.Sentence) -> error.Error {
  error.with_field(error.bad_request(reason, code: "invalid"), field)
}

fn invalid_axis(axis: Axis, reason: error.Sentence) -> error.Error {
  invalid("axes.{axis.name}", reason)
}

pub fn CellJson.to_cell(self) -> Cell {
  bytes = codec.from_hex(@fill) else fail invalid("cell.fill", "must be in hex")
  if bytes.size != @size {
    fail invalid("cell.fill", "must have as many bytes as the cell's size")
  }

  fill = Fill.of(bytes) else fail invalid("cell.size", "must be 1 to 256")
  Cell { format: @format, fill }
}

// Returns the coordinates along one axis, in the order that they were given. `known` is the
// dataset's grid, if it has one yet, which decides a number that's halfway between two units.
pub fn AxesJson.coordinates(self, axis: Axis, known: Frozen<Grid>? = none) -> List<Coordinate> {
  match axis {
    :time => expand_times(@time)
    :depth => expand_numbers(axis, @depth, known)
    :latitude => expand_numbers(axis, @latitude, known)
    :longitude => expand_numbers(axis, @longitude, known)
  }
}

// The two ways to give an axis: its values, or its start, step and count.
type Form<T> = listed([T]) | stepped(T, F64, PointCount)

fn form_of<T: Copy>(axis: Axis, given: AxisJson<T>) -> Form<T> {
  match given {
    AxisJson { values: some(values), start: none, step: none, count: none } => {
      if not (1 <= values.size <= max_points) {
        fail invalid_axis(axis, "must have 1 to {max_points} values")
      }

      :listed(values)
    }
    AxisJson { values: none, start: some(start), step: some(step), count: some(count) } =>
      :stepped(start, step, count)
    else => fail invalid_axis(axis, "must have either values, or start, step and count")
  }
}

// A step in time is rounded to a microsecond, and then multiplied.
fn expand_times(given: AxisJson<time.Timestamp>) -> List<Coordinate> {
  match form_of(:time, given) {
    :listed(stamps) => stamps.map(stamp => checked(:time, stamp.moment().micros()))
    :stepped(start, seconds, count) => {
      first = checked(:time, start.moment().micros())
      step = numbers.rounded(:time, seconds) else fail invalid_axis(:time, "has too large a step")
      List.filled_by(count, i => checked(:time, step.checked_mul(i)?.checked_add(first)))
    }
  }
}

// Here a step is multiplied first, and each point is rounded as it would be in a list. If a step
// such as 1/112 of a degree were rounded, its error would grow with each point.
fn expand_numbers(axis: Axis, given: AxisJson<F64>, known: Frozen<Grid>?) -> List<Coordinate> {
  match form_of(axis, given) {
    :listed(values) => values.map(number => checked(axis, numbers.described(axis, number, known)))
    :stepped(start, written, count) => {
      step = if axis == :depth { written } else { numbers.meant_degrees(written) }
      List.filled_by(count, i => {
        checked(axis, numbers.described(axis, start + F64(i) * step, known))
      })
    }
  }
}

fn checked(axis: Axis, units: Int?) -> Coordinate {
  if units is some(coordinate) and axis.allows(coordinate) { return coordinate }
  fail invalid_axis(axis, "has a value that's out of range")
}

pub fn GridJson.to_grid(self, known: Frozen<Grid>?) -> Grid {
  cell = @cell.to_cell()
  points = per_axis(axis => {
    Points.of(@axes.coordinates(axis, known).sorted())
      else fail invalid_axis(axis, "repeats a value")
  })

  if not grids.is_under_a_turn(points.longitude) {
    fail invalid_axis(:longitude, "must span less than 360 degrees")
  }

  if not grids.is_addressable(cell, points) {
    fail invalid("axes", "must describe at most {grids.max_grid_bytes} bytes")
  }

  Grid { cell, axes: points }
}

pub fn ArrayJson.to_array(self, known: Frozen<Grid>?) -> Array {
  Array {
    cell: @cell.to_cell(),
    order: @order,
    axes: per_axis(axis => @axes.coordinates(axis, known)),
  }
}

pub fn of_cell(cell: Cell) -> CellJson {
  CellJson { size: cell.size(), format: cell.format, fill: codec.hex(cell.fill) }
}

pub fn of_axes(coordinates: fn(Axis) -> List<Coordinate>) -> AxesJson {
  AxesJson {
    time: AxisJson { values: coordinates(:time).map(timestamp) },
    depth: of_numbers(:depth, coordinates(:depth)),
    latitude: of_numbers(:latitude, coordinates(:latitude)),
    longitude: of_numbers(:longitude, coordinates(:longitude)),
  }
}

fn of_numbers(axis: Axis, coordinates: [Coordinate]) -> AxisJson<F64> {
  AxisJson { values: coordinates.map(coordinate => numbers.of_coordinate(axis, coordinate)) }
}

fn timestamp(micros: Coordinate) -> time.Timestamp {
  time.Timestamp.of(Moment.checked_from_micros(micros) else panic("a grid's times were checked"))
}

pub fn of_grid(grid: Grid) -> GridJson {
  GridJson { cell: of_cell(grid.cell), axes: of_axes(axis => grid.axes.along(axis)) }
}

// Describes a file, with its longitudes numbered as the grid's are.
pub fn of_layout(grid: Grid, layout: Layout) -> ArrayJson {
  stored = of_axes(axis => {
    extent = layout.extents.along(axis)
    List.filled_by(extent.arc.count, position => grid.axes.along(axis)[extent.index(position)])
  })

  ArrayJson { cell: of_cell(layout.cell), order: layout.order, axes: stored }
}
