// The query string that names a slice, as in ?longitude=170..-170&depth=~0&time=2026-01-01.
import time
import url
import server/http
import ./arcs { Stride }
import ./axes { Axis, Coordinate, PerAxis, per_axis }
import ./descriptions { invalid }
import ./grids { Grid }
import ./layouts { Order }
import ./numbers
import ./selection { Choice, Range }

// An axis that's left out is taken whole. `order` is the storage order of the slice, and `stride`
// thins it, as in latitude:12,longitude:12.
pub data Query is http.Query {
  time: Text?,
  depth: Text?,
  latitude: Text?,
  longitude: Text?,
  order: Text?,
  stride: Text? = none,
}

// Refuses the fields that reading a Query would drop or guess at: one that it doesn't have, or with
// no value, or a range such as 0...5. This is only for new slices, since older links may have
// those.
pub fn check_fields(request: http.Request) {
  for field in url.parse_query(request.target().cut('?').1 else "") {
    if Axis.from_name(field.name) is none and field.name != "order" and field.name != "stride" {
      fail invalid(field.name, "isn't one of longitude, latitude, depth, time, order and stride")
    }

    if field.value.is_empty() {
      fail invalid(field.name, "must have a value, or be left out")
    }

    if Axis.from_name(field.name) is not none and field.value.contains("...") {
      fail invalid(field.name, "can't have three dots in a row")
    }
  }
}

fn Query.along(self, axis: Axis) -> Text? {
  PerAxis { time: @time, depth: @depth, latitude: @latitude, longitude: @longitude }.along(axis)
}

// An axis's field, taken apart into the values that are still to be read.
type Form = single(Str) | range(Str, Str) | near(Str)

// Returns none if the text has a ~ that isn't before a single value.
fn form_of(text: Str) -> Form? {
  (from, to) = text.cut_text("..")
  if not text.has('~') {
    return if to is some(end) { :range(from, end) } else { :single(text) }
  }

  value = try text.strip_prefix("~")
  if value.is_empty() or to is not none { none } else { :near(value) }
}

// Returns the query for a new slice and its link. A link's numbers are just rounded, so one that's
// halfway between two units is written anew if that would give the wrong one.
pub fn Query.settled(self, grid: Grid) -> Query {
  Query {
    ..self,
    depth: @depth.map(text => settle(:depth, grid, text)),
    latitude: @latitude.map(text => settle(:latitude, grid, text)),
    longitude: @longitude.map(text => settle(:longitude, grid, text)),
  }
}

// What can't be read stays as it is, for `choices` to refuse.
fn settle(axis: Axis, grid: Grid, text: Str) -> Text {
  match form_of(text) {
    some(:single(value)) => settle_number(axis, grid, value)
    some(:range(from, to)) => "{settle_number(axis, grid, from)}..{settle_number(axis, grid, to)}"
    some(:near(value)) => "~{settle_number(axis, grid, value)}"
    none => text
  }
}

fn settle_number(axis: Axis, grid: Grid, text: Str) -> Text {
  number = text.to_float() else return text
  meant = numbers.asked(axis, number, grid) else return text
  if numbers.rounded(axis, number) == meant { return text }
  "{numbers.of_coordinate(axis, meant)}"
}

pub fn Query.encoded(self) -> Text {
  var pairs = Axis.all.filter_map(axis => "{axis.name}={(try @along(axis)).percent_encode()}")
  pairs.push("order={@storage_order().map(axis => axis.name).join(",")}")
  if @stride is some(text) { pairs.push("stride={text}") }  // One that's valid needs no escaping.
  pairs.join("&")
}

pub fn Query.choices(self, grid: Grid) -> PerAxis<Choice> {
  per_axis(axis => match @along(axis) {
    some(text) => parse_choice(axis, text)
    none => Choice.within(selection.whole_axis(grid.axes.along(axis)))
  })
}

pub fn Query.storage_order(self) -> Order {
  names = @order else return [:time, :depth, :latitude, :longitude]
  parse_order(names) else fail invalid("order", "must name each of the four axes once")
}

fn parse_order(names: Str) -> Order? {
  var order = List<Axis>()
  for name in names.split(',') { order.push(try Axis.from_name(name)) }
  Order.of(order)
}

pub fn Query.strides(self) -> PerAxis<Stride> {
  var given = Map<Axis, Stride>()
  if @stride is some(text) {
    for pair in text.split(',') {
      (axis, stride) = parse_stride(pair)
        else fail invalid("stride", "must have AXIS:N pairs, where N is 1 to 1000000")
      if given.put(axis, stride) is not none { fail invalid("stride", "names an axis twice") }
    }
  }

  per_axis(axis => given.get(axis) else 1)
}

fn parse_stride(pair: Str) -> (Axis, Stride)? {
  (name, digits) = pair.cut(':')
  (try Axis.from_name(name), try Stride.of(try digits?.parse_digits(10)))
}

fn parse_choice(axis: Axis, text: Str) -> Choice {
  match form_of(text) {
    some(:single(value)) => :within(parse_value(axis, value))
    some(:range(from, to)) => :within(parse_range(axis, from, to))
    some(:near(value)) => {
      // The middle of a date is its noon.
      Range { from, to } = parse_value(axis, value)
      :near(from + (to + 1 - from) / 2)
    }
    none => fail invalid(axis.name, "can have ~ only before a single value")
  }
}

fn parse_range(axis: Axis, from: Str, to: Str) -> Range {
  range = Range { from: parse_value(axis, from).from, to: parse_value(axis, to).to }
  if axis != :longitude and range.from > range.to {
    fail invalid(axis.name, "must have its lower end first")
  }

  range
}

// Returns all that a value stands for, which is one coordinate unless it's a date.
fn parse_value(axis: Axis, text: Str) -> Range {
  if axis == :time { return parse_time(text) }
  number = text.to_float() else fail invalid(axis.name, "must be a number, or two with .. between")
  if numbers.rounded(axis, number) is some(at) and axis.allows(at) {
    return Range { from: at, to: at }
  }

  fail invalid(axis.name, "is out of range")
}

fn parse_time(text: Str) -> Range {
  if time.Date.parse(text) is some(date) {
    start = date.start_of_day()
    return Range { from: start.micros(), to: (start + 24h).micros() - 1 }
  }

  moment = time.parse(text)
    else fail invalid("time", "must be a date or an RFC 3339 time, or two with .. between")
  Range { from: moment.micros(), to: moment.micros() }
}

expect parse_choice(:time, "~1970-01-01") == :near(43_200 * axes.second)
expect parse_choice(:depth, "~-.0000006") == :near(-1)
expect parse_choice(:depth, "-.5..1e1") == :within(Range { from: -500_000, to: 10_000_000 })
expect parse_choice(:time, "1970-01-01") == :within(Range { from: 0, to: 86_400 * axes.second - 1 })
expect parse_choice(:time, "1970-01-01T01:00:00+01:00") == :within(Range { from: 0, to: 0 })
