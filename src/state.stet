// The stored data, and the rules that every change to it has to pass.
import error
import server/saved_state { Tx }
import server/store
import ./grids { Grid, PointCount }
import ./layouts { Layout }

const name_characters =
  ascii_set_where(c => c is 'a'..='z' | 'A'..='Z' | '0'..='9' | '-' | '_' | '.')

// The name of a dataset or a file. It needs no escaping in a URL.
pub type Name = Text
  where 1 <= it.size <= 200 and it[0] != '.' and it.bytes.all(c => name_characters.has(c))

// A file's bytes, which are in the vault under `key`. Bytes that came later have a higher
// `version`.
pub data Content { key: Text, sha256: Text, version: Int }

// `id` tells a file from a later one with the same name. It has no content until it's uploaded.
pub data File { id: Text, layout: Layout, content: Content? = none }

// An array is `dropped` when its file is removed or uploaded again, and is then to be deleted.
// `arriving` is here only so that older stores open. Earlier builds put it on an upload that was
// about to end, and so may have been acknowledged. Such an array is kept.
pub type Mark = arriving | dropped

pub type State {
  // A grid may take megabytes, so requests share it.
  pub datasets: store.Table<Text, Frozen<Grid>> = store.Table(),
  // For each dataset that has gained times, how many it was declared with. Links depend on this.
  pub declared_times: store.Table<Text, PointCount> = store.Table(),
  // By dataset and name. Each slice walks its dataset's rows, which Frozen keeps unpacked.
  pub files: store.Table<(Text, Text), Frozen<File>> = store.Table(),
  pub last_version: Int = 0,
  // By an array's key. The dropped ones are the only whole arrays that a start deletes.
  pub marks: store.Table<Text, Mark> = store.Table(),
}

pub State is store.Tables { marks as "loose" }

pub const database = saved_state.Database<State>.new()

pub fn State.grid(self, dataset: Str) -> Frozen<Grid> {
  @datasets.get(dataset) else fail error.not_found("there's no such dataset")
}

pub fn State.file(self, dataset: Str, name: Str) -> Frozen<File> {
  @files.get((dataset, name)) else fail error.not_found("there's no such file")
}

// Gives a dataset a longer grid, and returns the number of new times.
pub fn State.add_times(edit self, dataset: Str, longer: Frozen<Grid>) -> Int {
  claim succeeds == ((old @datasets).row(dataset) is some(grid) and longer.lengthens(grid))
  claim if fails { identical(self, old self) }
  claim if succeeds { @datasets.row(dataset) == longer }
  claim @datasets.differs_only_at(old @datasets, dataset)
  claim identical(@files, old @files) and identical(@marks, old @marks)

  grid = @grid(dataset)
  if not longer.lengthens(grid) {
    fail error.conflict("that dataset has another grid", code: "grid_differs")
  }

  count = grid.axes.time.size
  if not @declared_times.has(dataset) { @declared_times.insert(dataset, count) }
  @datasets.put(dataset, longer)
  longer.axes.time.size - count
}

// Gives a file new content, and returns the file as it now is.
pub fn State.set_content(edit self, dataset: Str, name: Str, content: Content) -> File {
  file = @file(dataset, name)
  stored = File { ..file.value, content }
  @files.put((dataset, name), Frozen.of(stored))
  @drop_array(file)
  @marks.remove(content.key)  // A new key isn't there, but this proves it.
  stored
}

pub fn State.remove_file(edit self, dataset: Str, name: Str) {
  @drop_array(@file(dataset, name))
  @files.remove((dataset, name))
}

// Once the change is saved, `vault.delete_dropped` deletes the array.
fn State.drop_array(edit self, file: File) {
  if file.content is some(held) { @marks.put(held.key, :dropped) }
}

// Whether a file other than `name` has any of a layout's cells.
pub fn State.overlaps_another(self, dataset: Str, name: Str, layout: Layout) -> Bool {
  claim result == any other: Text {
    other != name
      and @files.row((dataset, other)) is some(file)
      and layouts.share_a_cell(file.layout.box(), layout.box())
  }

  box = layout.box()
  for row in @files.all().under(dataset) {
    invariant every other: Text {
      if other != name and @files.row((dataset, other)) is some(file) {
        _rest.rows_left().has((dataset, other)) or not layouts.share_a_cell(file.layout.box(), box)
      }
    }

    prove @files.row((dataset, row.key().1))?.layout == row.value().layout
    if row.value().layout.meets(box) and row.key().1 != name { return true }
  }

  false
}

// Every file fits its dataset's grid, no two share a cell, and no version is past the last one.
pub spec fn State.is_valid(self) -> Bool {
  every dataset: Text {
    every name: Text {
      if @files.row((dataset, name)) is some(file) {
        @datasets.row(dataset) is some(grid)
          and file.layout.is_shaped_for(grid)
          and (if file.content is some(content) { content.version <= @last_version })
          and every other: Text {
            if other != name and @files.row((dataset, other)) is some(another) {
              not layouts.share_a_cell(another.layout.box(), file.layout.box())
            }
          }
      }
    }
  }
}

pub proof fn new_state_is_valid() { claim State {}.is_valid() }

pub State is saved_state.Stored {
  fn rules(before: State, after: State, edit tx: Tx) {
    // A new table won't compile until it's listed here.
    State { datasets: _, declared_times: _, files: _, last_version: _, marks: _ } = after

    kept_grids =
      tx.keeps_rule("a dataset's grid only gains later times", grids_only_grow(before, after))
    proved require kept_grids

    kept_counts = tx.keeps_rule(
      "a lengthened dataset keeps the count that it was declared with",
      declared_times_are_kept(before, after),
    )
    proved require kept_counts

    kept_datasets =
      tx.keeps_rule("a dataset outlasts its files", datasets_outlast_files(before, after))
    proved require kept_datasets

    kept_fit = tx.keeps_rule(
      "a file fits its dataset's grid, and shares no cell with another",
      files_fit(before, after),
    )
    proved require kept_fit

    kept_versions = tx.keeps_rule("new bytes get a new version", versions_rise(before, after))
    proved require kept_versions

    kept_marks = tx.keeps_rule(
      "a file's old array is dropped, and its new one isn't",
      old_arrays_are_dropped(before, after),
    )
    proved require kept_marks

    if not tx.skips_proof {
      proved require if before.is_valid() { after.is_valid() }
    }
  }
}

fn grids_only_grow(before: State, after: State) -> Bool {
  after.datasets.all_changes(before.datasets, (_, was, now) => {
    if was is some(earlier) and now is some(grid) { grid.lengthens(earlier) } else { true }
  })
}

// This is what keeps later times out of an older link.
fn declared_times_are_kept(before: State, after: State) -> Bool {
  after.datasets.all_changes(before.datasets, (name, was, now) => {
    was is none or after.declared_times.has(name) == (now is not none)
  })
    and after.declared_times.all_changes(before.declared_times, (name, was, now) => {
      count = now else return not after.datasets.has(name)
      was is none and before.datasets.get(name)?.axes.time.size == count
    })
}

fn datasets_outlast_files(before: State, after: State) -> Bool {
  after.datasets.all_changes(before.datasets, (name, _, now) => {
    now is not none or after.files.count_under(name) == 0
  })
}

fn files_fit(before: State, after: State) -> Bool {
  after.files.all_changes(before.files, ((dataset, name), was, now) => {
    file = now else return true
    if was?.layout == file.layout { return true }
    grid = after.datasets.get(dataset) else return false
    file.layout.is_shaped_for(grid) and not after.overlaps_another(dataset, name, file.layout)
  })
}

// This is what keeps a later upload out of an older link.
fn versions_rise(before: State, after: State) -> Bool {
  before.last_version <= after.last_version
    and after.files.all_changes(before.files, (_, was, now) => {
      content = now?.content else return true
      (was?.content is some(held)
          and held.sha256 == content.sha256
          and held.version == content.version)
        or before.last_version < content.version <= after.last_version
    })
}

fn old_arrays_are_dropped(before: State, after: State) -> Bool {
  after.files.all_changes(before.files, (_, was, now) => {
    if now?.content is some(content) and after.marks.has(content.key) { return false }
    held = was?.content else return true
    now?.content?.key == held.key or after.marks.get(held.key) == :dropped
  })
}
