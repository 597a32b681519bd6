import codec
import sha256
import tasks
import server/scenarios { anonymous, count_files_containing, kill, power_loss, start, wait }
import ./scenes { Sketch, add_file, ask, bytes_of, is_refused, put_bytes, staff, with_sea }

with scenarios

// Each is the size of a file that covers the whole grid.
const first = "first!".repeat(36)
const second = "second".repeat(36)

fn with_described_file(scene: fn()) {
  with_sea(() => {
    _ = add_file("all", Sketch {})
    scene()
  })
}

fn is_listed_with(bytes: Str) -> Bool {
  anonymous().get("/datasets/sea/files").contains(codec.hex(sha256.sha256(bytes)))
}

// The contents of each file in the arrays' folder, sorted.
fn arrays() -> List<Text> {
  scenarios.main_host().edit_disk(disk => {
    disk.files
      .filter_map((path, bytes) => if path.contains("data/arrays/") {
        bytes.utf8_lossy()
      } else {
        none
      })
      .sorted()
  })
}

test "an upload survives a power failure, and a second one takes its place" {
  with_described_file(() => {
    expect put_bytes("all", first).text_at("sha256") == codec.hex(sha256.sha256(first))
    power_loss()
    start([])
    expect is_listed_with(first) and count_files_containing(first) == 1

    expect put_bytes("all", second).status() == 200
    expect is_listed_with(second) and count_files_containing(first) == 0
  })
}

test "an upload of the wrong size leaves nothing behind" {
  with_described_file(() => {
    for bytes in ["", first[1..], "{first}!"] {
      expect is_refused(put_bytes("all", bytes), 400, "wrong_size")
    }

    expect not anonymous().get("/datasets/sea/files").contains("sha256")
    expect count_files_containing("first!") == 0
  })
}

// Sends an upload as it's written, from its last header on, and returns the response.
fn put_raw(rest: Str) -> Text {
  head = "PUT /datasets/sea/files/all/data HTTP/1.1\r\nhost: localhost"
  request = "{head}\r\nauthorization: Bearer {scenes.token}\r\n{rest}"
  scenarios.write_bytes("uploader", request, 5s).bytes().utf8_lossy()
}

test "an upload that announces the wrong size is refused before its bytes are sent" {
  size = first.size + each(-1, 1)
  with_described_file(() => {
    expect put_raw("content-length: {size}\r\n\r\n").contains("wrong_size")
  })
}

test "an upload that announces no size is kept only if it has the right one" {
  size = first.size + each(-1, 0, 1)
  with_described_file(() => {
    bytes = "{first}!"[..size]
    response = put_raw("transfer-encoding: chunked\r\n\r\n{size.hex(1)}\r\n{bytes}\r\n0\r\n\r\n")
    expect response.contains("wrong_size") == (bytes != first)
    expect count_files_containing("first!") == if bytes == first { 1 } else { 0 }
  })
}

test "an upload needs staff and a description" {
  with_described_file(() => {
    expect anonymous().call_with_bytes("PUT", "/datasets/sea/files/all/data", first).status() == 401
    expect put_bytes("other", first).status() == 404
  })
}

test "an upload that's cut short by a crash is forgotten" {
  with_described_file(() => {
    slow = staff().with_slow_body(10s)
    _ = tasks.all(
      () => slow.call_with_bytes("PUT", "/datasets/sea/files/all/data", first),
      () => {
        wait(5s)
        kill()
      },
    )

    start([])
    expect not is_listed_with(first) and count_files_containing("first!") == 0
  })
}

test "an upload that breaks off before its last byte leaves nothing behind" {
  with_described_file(() => {
    _ = put_raw("content-length: {first.size}\r\n\r\n{first[1..]}")
    expect arrays().size == 1
    scenarios.close("uploader")
    wait(1s)
    expect arrays().is_empty()
  })
}

test "of two uploads at once, one is kept whole" {
  bodies = [first, second]
  with_described_file(() => {
    replies = simulate(only: [], () => tasks.map_index(2, i => put_bytes("all", bodies[i])))
    expect replies.all(reply => reply.status() == 200)
    expect bodies.count(is_listed_with) == 1
    for body in bodies {
      expect (count_files_containing(body) == 1) == is_listed_with(body)
    }
  })
}

test "whatever fails, a file has its old bytes or its new ones, and no part of an upload stays" {
  with_described_file(() => {
    _ = put_bytes("all", first)
    reply = simulate(() => put_bytes("all", second))
    power_loss()
    start([])
    if reply.end is :status(200) { expect is_listed_with(second) }

    if is_listed_with(second) {
      expect arrays() == [second]
    } else {
      // The new bytes may stay if they all came, since a start can't tell that they got no 200.
      expect is_listed_with(first) and (arrays() == [first] or arrays() == [first, second])
    }
  })
}

test "removing a file frees its bytes" {
  with_described_file(() => {
    _ = put_bytes("all", first)
    expect staff().delete("/datasets/sea/files/all").status() == 204
    expect not is_listed_with(first) and count_files_containing(first) == 0
  })
}

test "a file can be removed to make room on a full disk" {
  with_described_file(() => {
    _ = put_bytes("all", first)
    scenarios.main_host().edit_disk(disk => disk.free_bytes = 0)
    expect staff().delete("/datasets/sea/files/all").status() == 204
    expect count_files_containing(first) == 0
  })
}

test "whatever fails in a removal, the bytes stay just if the file does" {
  with_described_file(() => {
    _ = put_bytes("all", first)
    reply = simulate(() => staff().delete("/datasets/sea/files/all"))
    power_loss()
    start([])
    if reply.end is :status(204) { expect not is_listed_with(first) }
    expect count_files_containing(first) == if is_listed_with(first) { 1 } else { 0 }
  })
}

test "an upload isn't kept under a description that came after it began" {
  with_described_file(() => {
    slow = staff().with_slow_body(10s)
    (reply, _) = tasks.all(
      () => slow.call_with_bytes("PUT", "/datasets/sea/files/all/data", first),
      () => {
        wait(5s)
        _ = staff().delete("/datasets/sea/files/all")
        expect add_file("all", Sketch { latitude: `{"values":[30,0,-30]}` }).status() == 201
      },
    )

    expect is_refused(reply, 409, "file_differs")
    expect not is_listed_with(first) and count_files_containing(first) == 0
  })
}

test "a server that starts without its store leaves the arrays alone" {
  scenes.with_server_on([("data/arrays/0123", first)], () => {
    expect count_files_containing(first) == 1
  })
}

test "a removal that's retried with its idempotency key spares a later file" {
  with_described_file(() => {
    retrying = staff().with_header("idempotency-key", "remove-the-first-one")
    _ = put_bytes("all", first)
    expect retrying.delete("/datasets/sea/files/all").status() == 204
    _ = add_file("all", Sketch {})
    _ = put_bytes("all", second)
    expect retrying.delete("/datasets/sea/files/all").status() == 204
    expect is_listed_with(second) and count_files_containing(second) == 1
  })
}

test "an upload ignores its idempotency key, and writes ignore their conditions" {
  path = "/datasets/sea/files/jan-02"
  scenes.with_example(() => {
    expect add_file("jan-02", scenes.one_day("2026-01-02")).status() == 201
    keyed = staff().with_header("idempotency-key", "upload-the-second-day")
    expect keyed.call_with_bytes("PUT", "{path}/data", "c0c1c2c3d0d1d2d3").status() == 200

    if_absent = keyed.with_header("if-none-match", "*")
    expect if_absent.call_with_bytes("PUT", "{path}/data", "e0e1e2e3f0f1f2f3").status() == 200
    expect bytes_of(ask("time=2026-01-02&depth=0.5&latitude=30&longitude=0")) == "e0"
    expect arrays() == ["a0a1a2a3b0b1b2b3", "e0e1e2e3f0f1f2f3"]

    expect staff().with_header("if-match", `"other"`).delete(path).status() == 204
    expect arrays() == ["a0a1a2a3b0b1b2b3"]
  })
}
