// The folder that holds the uploaded arrays. Each upload gets a random key as its name, and is
// never changed, so whoever opens a key gets the bytes that they planned for, or nothing.
import codec
import cores
import error
import file_changes
import io
import logging
import sha256
import server/rules
import ./state { database }

pub data Saved { key: Text, sha256: Text }

fn folder() -> Path { "{database.upload_folder().path}/arrays" }

fn path(key: Str) -> Path { "{folder()}/{key}" }

// Makes the folder, and clears up after a crash. That ends any upload, so this has to run before
// requests do. A whole array stays unless staff have replaced or removed it. The store may have
// been lost, or restored from an older backup, so it can't say that an upload was never
// acknowledged.
pub fn prepare() {
  io.make_folders(folder())
  _ = file_changes.remove_temps(folder())
  io.sync(folder())
  delete_dropped()
}

// Saves the chunks that `source` returns as a new array. They're durable when this returns, and
// if they don't add up to `size` bytes, nothing is saved.
pub fn save(size: Int, source: fn() -> List<u8>? fails error.Error) -> Saved {
  key = codec.hex(Random.bytes(16))
  var hash = sha256.Sha256.new(), received = 0
  io.save_with(path(key), add => {
    while source() is some(chunk) {
      received += chunk.size
      if received > size { break }
      hash.add(chunk)
      add(chunk)
    }

    if received != size { fail wrong_size(size) }
  }) catch io.Error(e) {
    delete_unattached(key)
    fail e
  }

  Saved { key, sha256: codec.hex(hash.digest()) }
}

pub fn wrong_size(expected: Int) -> error.Error {
  error.bad_request("the description calls for {expected} bytes", code: "wrong_size")
}

// Deletes the dropped arrays, and then their marks. One that fails is tried again the next time.
pub fn delete_dropped() {
  for (key, mark) in database.state().marks.all().to_list() {
    if mark != :dropped { continue }
    clean_up(() => {
      io.remove(path(key))
      database.change(rules.no_caller(), (state, _) => state.marks.remove(key))
    })
  }
}

// Deletes the array of an upload that failed, which the store never knew of.
pub fn delete_unattached(key: Str) { clean_up(() => io.remove(path(key))) }

// It runs even if the request has been canceled, and a failure doesn't change the request's reply.
fn clean_up<E: Shown>(delete: fn() fails E) {
  as_cleanup(delete) catch e {
    logging.warn("couldn't remove an unused array", [("reason", "{e}")])
  }
}

// Reads parts of arrays, and keeps the one that it read last open.
pub type Reader { open: (Text, io.File)? = none }

pub fn Reader.new() -> Reader { Reader {} }

pub fn Reader.read_at(edit self, key: Str, at: Int, edit into: [u8]) {
  // The whole buffer comes from that offset, so none of an earlier read is left in it.
  claim if succeeds {
    any io.File.read_at(_, offset, bytes) returned count {
      offset == at and bytes == into and count == into.size
    }
  }

  if not (@open is some((open_key, _)) and open_key == key) { @open = (key, open(path(key))) }
  (_, file) = @open else panic("it has just been opened")
  if file.read_at(at, edit into) != into.size {
    fail error.other("a stored array is shorter than its description")
  }
}

// A disk that hangs holds up only this download, and not every request on its core.
fn open(array: Path) -> io.File {
  cores.without_blocking(() => io.open(array)) catch cores.Interrupted(_) {
    fail error.stopped("the download was canceled")
  }
}
