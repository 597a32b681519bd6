// The route that takes a described file's bytes.
import error
import system
import server/http { Request, Staff }
import server/verbs { Verbs }
import ./files
import ./state { Content, File, Name, State, database }
import ./vault

pub fn add_routes(edit router: http.Router<Text>) {
  // The file's description is what limits the body.
  router.with(http.Options { max_body: system.no_limit, stream_body: true }, group => {
    group.write_stream("PUT /datasets/:dataset/files/:file/data", upload)
  })
}

fn upload(caller: Staff<Text>, edit out: http.Stream, request: Request, dataset: Name, file: Name) {
  described = database.state().file(dataset, file)
  size = described.layout.size()
  if request.header("content-length")?.to_int() is some(announced) and announced != size {
    fail vault.wrong_size(size)
  }

  saved = vault.save(size, () => out.next_chunk(request))
  stored = database.change(caller, (state, _) => {
    attach(edit state, dataset, file, described.id, saved)
  }) catch e {
    // If the outcome is unknown, a row may refer to the bytes, so they stay.
    if e.had_no_effect() { vault.delete_unattached(saved.key) }
    fail e
  }

  vault.delete_dropped()
  out.send(http.json_of(200, files.summary(file, stored)))
}

// Returns the file as it now is.
fn attach(edit state: State, dataset: Str, name: Str, id: Str, saved: vault.Saved) -> File {
  file = state.file(dataset, name)
  if file.id != id {
    fail error.conflict("the file was described anew during the upload", code: "file_differs")
  }

  // The same bytes keep their version, so that a retry doesn't end anyone's link.
  version = if file.content is some(held) and held.sha256 == saved.sha256 {
    held.version
  } else {
    state.last_version += 1
    state.last_version
  }

  state.set_content(dataset, name, Content { key: saved.key, sha256: saved.sha256, version })
}
