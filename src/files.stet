// The routes for a dataset's files. A file is described first, so that one that doesn't fit is
// refused before its bytes are sent.
import error
import json { Json }
import server/http { Anyone, Request, Response, Staff }
import server/verbs { Verbs }
import ./datasets { PageWanted }
import ./descriptions { ArrayJson }
import ./grids { Grid }
import ./layouts { Array, Layout }
import ./state { File, Name, database }
import ./vault

const max_files_per_dataset = 100_000

pub fn add_routes(edit router: http.Router<Text>) {
  router.with(datasets.description_limits, group => {
    group.write("PUT /datasets/:dataset/files/:file", describe)
  })

  router.write("DELETE /datasets/:dataset/files/:file", remove)
  router.read("GET /datasets/:dataset/files", list)
  router.read("GET /datasets/:dataset/files/:file", show)
}

fn describe(
  caller: Staff<Text>,
  request: Request,
  dataset: Name,
  file: Name,
  given: ArrayJson,
) -> Response {
  known = datasets.known_grid(dataset)
  array = request.compute(() => Frozen.of(given.to_array(known)))
  database.write(request, caller, (state, tx) => {
    layout = place(state.grid(dataset), array)
    if state.files.get((dataset, file)) is some(described) {
      if described.layout.is_like(layout) { return http.empty(204) }
      fail error.conflict("that file has another description", code: "file_differs")
    }

    if state.overlaps_another(dataset, file, layout) {
      fail error.conflict("another file has some of those cells", code: "overlap")
    }

    if state.files.count_under(dataset) >= max_files_per_dataset {
      fail error.conflict(
        "a dataset can have {max_files_per_dataset} files",
        code: "too_many_files",
      )
    }

    state.files.insert((dataset, file), Frozen.of(File { id: tx.new_id(), layout }))
    http.empty(201)
  })
}

fn place(grid: Grid, array: Array) -> Layout {
  layouts.place(grid, array) catch problem {
    fail match problem {
      :other_cell => incompatible("cell", "isn't the same as the dataset's")
      :off_grid(axis) => incompatible("axes.{axis.name}", "isn't a run of the dataset's points")
    }
  }
}

fn incompatible(field: Str, reason: error.Sentence) -> error.Error {
  error.with_field(error.conflict(reason, code: "incompatible_grid"), field)
}

fn remove(caller: Staff<Text>, request: Request, dataset: Name, file: Name) -> Response {
  response = database.write(request, caller, (state, _) => {
    state.remove_file(dataset, file)
    http.empty(204)
  })

  vault.delete_dropped()
  response
}

// A file has no `sha256` until its bytes have been uploaded.
pub data FileSummary is Json { name: Text, size: Int, sha256: Text? }

pub fn summary(name: Str, file: File) -> FileSummary {
  FileSummary { name, size: file.layout.size(), sha256: file.content?.sha256 }
}

data FilesPage is Json { files: List<FileSummary>, next: Text? }

fn list(_: Anyone, request: Request, dataset: Name, wanted: PageWanted) -> FilesPage {
  database.read(request, state => {
    _ = state.grid(dataset)  // An unknown dataset gets 404, and not an empty list.
    rows = state.files.all().under(dataset)
    page = rows.page(wanted.from, wanted.limit, ((_, name), file) => summary(name, file))
    FilesPage { files: page.items, next: page.next }
  })
}

fn show(_: Anyone, request: Request, dataset: Name, file: Name) -> Response {
  database.read(request, state => {
    http.json_of(200, descriptions.of_layout(state.grid(dataset), state.file(dataset, file).layout))
  })
}
