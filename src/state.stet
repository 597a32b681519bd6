// The stored data, and the rules that every change to it has to pass.
import error
import server/saved_state { Tx }
import server/store
import ./grids { Grid }

const name_characters =
  ascii_set_where(c => c is 'a'..='z' | 'A'..='Z' | '0'..='9' | '-' | '_' | '.')

// The name of a dataset or a file. It needs no escaping in a URL.
pub type Name = Text
  where 1 <= it.size <= 200 and it[0] != '.' and it.bytes.all(c => name_characters.has(c))

pub type State {
  // A grid may take megabytes, so requests share it.
  pub datasets: store.Table<Text, Frozen<Grid>> = store.Table(),
}

pub State is store.Tables

pub const database = saved_state.Database<State>.new()

pub fn State.grid(self, dataset: Str) -> Frozen<Grid> {
  @datasets.get(dataset) else fail error.not_found("there's no such dataset")
}

pub State is saved_state.Stored {
  fn rules(before: State, after: State, edit tx: Tx) {
    State { datasets } = after  // A new table won't compile until it's listed here.

    is_fixed = datasets.all_changes(before.datasets, (_, was, now) => was is none or now is none)
    tx.guard_rule("a dataset's grid never changes", is_fixed)
  }
}
