// The routes that serve slices. A slice's description has a link to its bytes, and that link always
// gives the same bytes, so even a client that sends no If-Range can resume safely.
import error
import io
import json { Json }
import tasks
import server/http { Anyone, Request, Response }
import server/verbs { Verbs }
import ./assembly
import ./axes { Axis }
import ./descriptions { AxesJson, CellJson }
import ./links
import ./queries { Query }
import ./slices { Slice }
import ./state { Name, database }
import ./vault

pub fn add_routes(edit router: http.Router<Text>) {
  router.with_errors(name_the_field, group => group.read("GET /datasets/:dataset/slice", describe))

  // A block of scattered cells may take many reads before anything is sent. They yield as they go.
  router.with(http.Options { cpu: 10s }, group => {
    group.stream("GET /datasets/:dataset/slice/:id", download)
  })
}

data InvalidJson is Json { error: Text = "invalid", message: Text, field: Text }

// The server's usual reply leaves out `field` if its name is empty, as in `?=5`.
fn name_the_field(_: Request, failure: error.Error) -> Response {
  if failure.code != "invalid" { fail failure }
  field = error.field_of(failure)
  http.json(failure.status, json.encode(InvalidJson { message: failure.public_message(), field }))
}

data SliceJson is Json {
  url: Text,
  size: Int,
  cell: CellJson,
  order: List<Axis>,
  shape: List<Int>,
  axes: AxesJson,
  files: List<Text>,
}

fn describe(_: Anyone, request: Request, dataset: Name, asked: http.Later<Query>) -> Response {
  queries.check_fields(request)
  written = asked.read()
  database.read(request, state => {
    query = written.settled(state.grid(dataset))
    slice = slices.latest(state, dataset, query)
    http.json_of(200, SliceJson {
      url: links.url_of(state, dataset, query, slice),
      size: slice.size(),
      cell: descriptions.of_cell(slice.grid.cell),
      order: slice.order,
      shape: slice.shape(),
      axes: descriptions.of_axes(axis => slice.coordinates(axis)),
      files: slice.sources.map(source => source.name),
    })
  })
}

// This doesn't check the query's fields, since download tools add their own. The id pins the slice.
fn download(
  _: Anyone,
  edit out: http.Stream,
  request: Request,
  dataset: Name,
  id: Str,
  query: Query,
) {
  slice = look_up(request, dataset, query, id)
  send(request, slice, id, edit out) catch io.Error(e) {
    // An array is gone if its file was replaced or removed after the slice was worked out. If the
    // response has begun, any failure cuts it short, which the client can see.
    now = look_up(request, dataset, query, id)
    if now.sources != slice.sources { fail error.unavailable("a file was uploaded again") }
    if e.reason == :missing { fail error.other("a stored array is lost: {e}") }
    fail e
  }
}

fn look_up(request: Request, dataset: Str, query: Query, id: Str) -> Frozen<Slice> {
  database.read(request, state => Frozen.of(links.follow(state, dataset, query, id)))
}

fn send(request: Request, slice: Slice, id: Str, edit out: http.Stream) {
  size = slice.size()
  current = http.Version { tag: id, size }
  head = http.download("slice-{id}.raw", [])
    .header("etag", current.etag())
    .header("accept-ranges", "bytes")

  wanted = request.check_preconditions(current)
  match wanted {
    :full => out.send_with(head, to => {
      to.set_length(size)
      write_range(slice, 0, size, edit to)
    })
    :partial(first, end) => out.send_with(head, to => {
      to.set_range(first, end, size)
      write_range(slice, first, end, edit to)
    })
    :not_modified | :precondition_failed | :unsatisfiable =>
      out.send(wanted.empty_response(current))
  }
}

fn write_range(slice: Slice, first: Int, end: Int, edit to: http.BodyWriter) {
  var reader = vault.Reader.new()
  assembly.send(
    slice,
    first,
    end,
    assembly.Tuning {},
    (source, at, into) => {
      if not tasks.yield_now() { fail error.stopped("the download was canceled") }
      reader.read_at(source.content().key, at, edit into)
    },
    bytes => to.add(bytes),
  )
}
