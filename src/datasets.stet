// The routes for datasets. A dataset is a name for a grid, which files then fill in.
import error
import json { Json }
import server/http { Anyone, Request, Response, Staff }
import server/verbs { Verbs }
import ./descriptions { GridJson }
import ./grids { Grid }
import ./state { Name, database }

// These leave room for a description that lists every value of the longest axes.
pub const description_limits = http.Options { max_body: 128 << 20, memory: 1 << 30, cpu: 5s }

pub fn add_routes(edit router: http.Router<Text>) {
  router.with(description_limits, group => group.write("PUT /datasets/:dataset", declare))
  router.write("DELETE /datasets/:dataset", remove)
  router.read("GET /datasets", list)
  router.read("GET /datasets/:dataset", show)
}

// The grid that a description's numbers are read against. It's fetched before the write, since
// reading a million points there would hold up every other writer. Adding times doesn't change how
// a number is read, and the write still compares the result with the grid that it finds.
pub fn known_grid(dataset: Str) -> Frozen<Grid>? { database.state().datasets.get(dataset) }

data AddedJson is Json { added: Int }

fn declare(caller: Staff<Text>, request: Request, dataset: Name, given: GridJson) -> Response {
  known = known_grid(dataset)
  grid = request.compute(() => Frozen.of(given.to_grid(known)))
  database.write(request, caller, (state, _) => {
    if state.datasets.get(dataset) is some(declared) {
      if declared == grid { return http.empty(204) }
      return http.json_of(200, AddedJson { added: state.add_times(dataset, grid) })
    }

    state.datasets.insert(dataset, grid)
    http.empty(201)
  })
}

fn remove(caller: Staff<Text>, request: Request, dataset: Name) -> Response {
  database.write(request, caller, (state, _) => {
    _ = state.grid(dataset)
    if state.files.count_under(dataset) > 0 {
      fail error.conflict("remove the dataset's files first", code: "has_files")
    }

    state.datasets.remove(dataset)
    state.declared_times.remove(dataset)
    http.empty(204)
  })
}

type PageSize = Int where 1 <= it <= 1000
pub data PageWanted is http.Query { from: Text = "", limit: PageSize = 100 }

data DatasetsPage is Json { datasets: List<Text>, next: Text? }

fn list(_: Anyone, request: Request, wanted: PageWanted) -> DatasetsPage {
  database.read(request, state => {
    page = state.datasets.all().page(wanted.from, wanted.limit, (name, _) => name)
    DatasetsPage { datasets: page.items, next: page.next }
  })
}

fn show(_: Anyone, request: Request, dataset: Name) -> Response {
  database.read(request, state => http.json_of(200, descriptions.of_grid(state.grid(dataset))))
}
