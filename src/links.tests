// Takes the server through drawn histories. After each step it asks for new links, and tries every
// link that it has ever been given.
import json
import server/scenarios { anonymous, kill, power_loss, send_sigterm, start }
import ./scenes { Sketch, is_refused, staff }

with scenarios

// Every shape has four cells, so the same bytes can come back in another place or arrangement.
table Shape | latitudes: [Int; 2] | longitudes: [Int; 2] | is_by_columns: Bool {
  west      | [0, 30]             | [-180, -90]          | false
  flipped   | [30, 0]             | [180, 270]           | false
  turned    | [0, 30]             | [-180, -90]          | true
  east      | [-30, 0]            | [90, 0]              | false
  over_seam | [0, 30]             | [90, 180]            | true
}

type FileName = a | b
type Letter = x | y
type Stop = killed | unpowered | asked

type Step =
  | describe(FileName, Shape)
  | upload(FileName, Letter)
  | remove(FileName)
  | replace(FileName, Shape, Letter)
  | add_day
  | restart(Stop)

type Steps = List<Step> where it.size <= 8

// A latitude, and a longitude from 0 to 359.
type Place = (Int, Int)

fn places(latitudes: [Int], longitudes: [Int], is_by_columns: Bool) -> List<Place> {
  if is_by_columns {
    longitudes.flat_map(x => latitudes.map(y => (y, x.floor_mod(360))))
  } else {
    latitudes.flat_map(y => longitudes.map(x => (y, x.floor_mod(360))))
  }
}

fn Shape.places(self) -> List<Place> { places(@latitudes, @longitudes, @is_by_columns) }

// `number` is new for each upload, unless the file already has those bytes.
data Upload { letter: Letter, number: Int }
data ModelFile { shape: Shape, upload: Upload? = none }
data Link { body: Text, uploads: List<Upload> }

type Model {
  files: Map<FileName, ModelFile> = Map(),
  links: Map<Text, Link> = Map(),
  upload_count: Int = 0,
  days: Int = 3,
}

fn Model.describe(edit self, name: FileName, shape: Shape) {
  fastest = if shape.is_by_columns { `"longitude","latitude"` } else { `"latitude","longitude"` }
  reply = scenes.add_file(name.name, Sketch {
    order: `["time","depth",` + fastest + "]",
    time: `{"values":["2026-01-01T12:00:00Z"]}`,
    depth: `{"values":[0.5]}`,
    latitude: `{"values":` + "{shape.latitudes}" + "}",
    longitude: `{"values":` + "{shape.longitudes}" + "}",
  })

  if @files.get(name) is some(file) {
    expect if file.shape == shape {
      reply.status() == 204
    } else {
      is_refused(reply, 409, "file_differs")
    }
  } else if @files.any((_, file) => file.shape.places().any(place => shape.places().has(place))) {
    expect is_refused(reply, 409, "overlap")
  } else {
    expect reply.status() == 201
    @files[name] = ModelFile { shape }
  }
}

fn Model.upload(edit self, name: FileName, letter: Letter) {
  reply = scenes.put_bytes(name.name, List.filled_by(4, i => "{letter.name}{i}").join(""))
  expect reply.status() == if @files.has(name) { 200 } else { 404 }
  edit file = @files.get(name) else return
  @upload_count += 1
  if file.upload?.letter != letter { file.upload = Upload { letter, number: @upload_count } }
}

fn Model.remove(edit self, name: FileName) {
  reply = staff().delete("/datasets/sea/files/{name.name}")
  expect reply.status() == if @files.has(name) { 204 } else { 404 }
  _ = @files.swap_remove(name)
}

fn Model.take_step(edit self, step: Step) {
  match step {
    :describe(name, shape) => @describe(name, shape)
    :upload(name, letter) => @upload(name, letter)
    :remove(name) => @remove(name)
    :replace(name, shape, letter) => {
      @remove(name)
      @describe(name, shape)
      @upload(name, letter)
    }
    :add_day => {
      @days += 1
      expect scenes.declare(scenes.daily(@days)).body == `{"added":1}`
    }
    :restart(stop) => {
      match stop {
        :killed => kill()
        :unpowered => power_loss()
        :asked => send_sigterm()
      }

      start([])
    }
  }
}

// Returns a place's cell, and the upload that it comes from.
fn Model.cell_at(self, place: Place) -> (Text, Upload?) {
  for _, file in @files {
    if file.upload is some(upload) and file.shape.places().find(place) is some(i) {
      return ("{upload.letter.name}{i}", upload)
    }
  }

  ("..", none)
}

// Asks for a slice, and works out its bytes from the order and axes that its description gives.
// Only the first day has files.
fn Model.ask(edit self, query: Str) {
  slice = scenes.ask("depth=0.5&{query}")
  latitudes = json.decode<List<Int>>(slice.json_at("axes.latitude.values"))
  longitudes = json.decode<List<Int>>(slice.json_at("axes.longitude.values"))
  cells = places(latitudes, longitudes, slice.text_at("order.3") == "latitude")
    .map(place => @cell_at(place))
  later_days = if query.contains("time=") { 0 } else { @days - 1 }
  link = Link {
    body: cells.map(cell => cell.0).join("") + "..".repeat(later_days * cells.size),
    uploads: cells.filter_map(cell => cell.1),
  }

  expect slice.int_at("size") == link.body.size
  if @links.put(slice.text_at("url"), link) is some(earlier) { expect earlier == link }
}

fn Model.check_links(self) {
  for url, link in @links {
    resumed = anonymous().with_header("range", "bytes=1-").get(url)
    if link.uploads.all(upload => @files.any((_, file) => file.upload == upload)) {
      expect resumed.status() == 206 and resumed.body == link.body[1..]
      expect anonymous().get(url).body == link.body
    } else {
      expect is_refused(resumed, 410, "slice_gone")
    }
  }
}

test "a link has the same bytes until one of its own uploads is gone" (steps: Steps) {
  set_time_limit(120s)
  scenes.with_sea(() => {
    var model = Model {}
    for step in [Step.replace(:a, :west, :x), Step.replace(:b, :east, :y)] + steps {
      model.take_step(step)
      model.ask("time=2026-01-01&longitude=90..450")
      model.ask("time=2026-01-01&longitude=180..-90&order=time,depth,longitude,latitude")
      model.ask("time=2026-01-01&longitude=0..359&stride=longitude:3,latitude:2")
      model.ask("longitude=180&latitude=30")
      model.check_links()
    }
  })
}
