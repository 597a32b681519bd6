// The routes that serve slices.
import json { Json }
import server/http { Anyone, Request, Response }
import server/verbs { Verbs }
import ./axes { Axis }
import ./descriptions { AxesJson, CellJson }
import ./queries { Query }
import ./slices
import ./state { Name, database }

pub fn add_routes(edit router: http.Router<Text>) {
  router.read("GET /datasets/:dataset/slice", describe)
}

data SliceJson is Json {
  size: Int,
  cell: CellJson,
  order: List<Axis>,
  shape: List<Int>,
  axes: AxesJson,
  files: List<Text>,
}

fn describe(_: Anyone, request: Request, dataset: Name, query: Query) -> Response {
  database.read(request, state => {
    slice = slices.latest(state, dataset, query)
    http.json_of(200, SliceJson {
      size: slice.size(),
      cell: descriptions.of_cell(slice.grid.cell),
      order: slice.order,
      shape: slice.shape(),
      axes: descriptions.of_axes(axis => slice.coordinates(axis)),
      files: slice.sources.map(source => source.name),
    })
  })
}
