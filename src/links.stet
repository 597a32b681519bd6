// The link to a slice's bytes. Nothing is stored for one: its query and its id are enough to work
// the slice out again. Researchers keep their links, so how they're read and hashed can never
// change.
import codec
import error
import json
import sha256
import ./arcs { Extent }
import ./queries { Query }
import ./slices { Slice }
import ./state { State }

// It's written as VERSION-HASH, or as VERSION-HASH-N if it has a `time_count`.
data Id {
  // That of the slice's newest upload, or 0 if it has none. The link leaves out later ones.
  version: Int,
  hash: Text,
  // The link leaves out all but this many of the dataset's times. It's none if the slice has no
  // added times, and the link then keeps to those that the dataset was declared with. So a slice
  // has the same id before and after its dataset grows.
  time_count: Int?,
}

fn Id.text(self) -> Text {
  if @time_count is some(count) { "{@version}-{@hash}-{count}" } else { "{@version}-{@hash}" }
}

// Any text that begins with a version is read, since `follow` compares all of it in the end.
fn Id.parse(text: Str) -> Id? {
  parts = text.split('-').list()
  Id {
    version: try parts[0].to_int(),
    hash: parts.get(1) else "",
    time_count: parts.get(2)?.to_int(),
  }
}

pub fn url_of(state: State, dataset: Str, query: Query, slice: Slice) -> Text {
  "/datasets/{dataset}/slice/{id_of(state, dataset, slice)}?{query.encoded()}"
}

pub fn id_of(state: State, dataset: Str, slice: Slice) -> Text {
  end = slice.box.time.end()
  has_added_times = state.declared_times.get(dataset) is some(declared) and end > declared
  Id {
    version: slice.sources.map(source => source.content().version).max() else 0,
    hash: hash_of(slice),
    time_count: if has_added_times { end } else { none },
  }.text()
}

// Returns the slice that had this id. Later uploads and times are left out of it, so its cells are
// the same as they were. If one of its files has been replaced or removed, it can't be made again.
pub fn follow(state: State, dataset: Str, query: Query, id: Str) -> Slice {
  claim if succeeds { id_of(state, dataset, result) == id }
  claim if succeeds {
    any version: Int { slices.has_sources(state, dataset, result, version) }
  }

  given = Id.parse(id) else fail error.not_found("there's no such slice")
  time_count = given.time_count else state.declared_times.get(dataset)
  slice = slices.as_of(state, dataset, query, given.version, time_count)
  if id_of(state, dataset, slice) != id {
    fail error.new(410, "the slice's files have changed, so ask for it again", code: "slice_gone")
  }

  slice
}

// A hash of all that a slice's bytes and their meaning depend on.
fn hash_of(slice: Slice) -> Text {
  var hash = sha256.Sha256.new()
  hash.add(json.encode((slice.grid.cell.format, slice.grid.cell.fill, slice.sources.size)))
  for axis in slice.order {
    hash.add(json.encode((axis.name, slice.coordinates(axis))))

    // Links that were given out before there were strides have to keep their ids.
    stride = slice.box.along(axis).stride
    if stride != 1 { hash.add(json.encode(("stride", stride))) }
  }

  for source in slice.sources {
    hash.add(source.content().sha256)
    for axis in source.file.layout.order {
      Extent { arc, is_reversed } = source.file.layout.extents.along(axis)
      window = slice.box.along(axis).arc
      hash.add(json.encode((axis.name, arc.first - window.first, arc.count, arc.ring, is_reversed)))
    }
  }

  codec.hex(hash.digest()[..16])
}
