import tasks
import server/scenarios {
  anonymous, count_files_containing, send_sigterm, set_disk_fault, start, wait,
}
import ./scenes { Sketch }

with scenarios

test "a lost store's arrays, and files that aren't the server's, outlast a write and a restart" {
  name = each("0123456789abcdef0123456789abcdef", "lost+found/12")
  scenes.with_server_on([("data/arrays/{name}", "precious")], () => {
    expect scenes.declare(Sketch {}).status() == 201
    send_sigterm()
    start([])
    expect scenes.declare(Sketch {}).status() == 204
    expect count_files_containing("precious") == 1
  })
}

type Meridian = west | east

// `restore` puts back the store's last backup, which has no arrays. Before there is one, it leaves
// no store at all.
type Step = upload(Meridian) | remove(Meridian) | back_up | restore | restart
type Steps = List<Step> where it.size <= 8

type Model {
  held: Map<Meridian, Text> = Map(),
  held_at_backup: Map<Meridian, Text> = Map(),
  backup: Backup = [],
  is_kept: Map<Text, Bool> = Map(),  // by the bytes of each upload so far
}

// Each of the store's files, by its path.
type Backup = List<(Text, List<u8>)>

fn store_files() -> Backup {
  scenarios.main_host().edit_disk(disk => {
    disk.files.filter_map((path, bytes) => if path.contains("data/state.") {
      (path, bytes)
    } else {
      none
    })
  })
}

fn Model.take_step(edit self, step: Step) {
  match step {
    :upload(file) => {
      _ = scenes.declare(Sketch {})
      _ = scenes.add_file(file.name, Sketch { longitude: `{"values":[` + "{90 * Int(file)}]}" })
      bytes = "upload {@is_kept.size}".pad_end(54, '.')
      expect scenes.put_bytes(file.name, bytes).status() == 200
      @is_kept[bytes] = true
      if @held.put(file, bytes) is some(replaced) { @is_kept[replaced] = false }
    }
    :remove(file) => {
      reply = scenes.staff().delete("/datasets/sea/files/{file.name}")
      expect reply.status() == if @held.has(file) { 204 } else { 404 }
      if @held.swap_remove(file) is some(removed) { @is_kept[removed] = false }
    }
    :back_up => while_stopped(() => {
      @backup = store_files()
      @held_at_backup = @held
    })
    :restore => {
      start_with(@backup)
      @held = @held_at_backup
    }
    :restart => while_stopped(() => {})
  }
}

fn while_stopped(work: fn()) {
  send_sigterm()
  work()
  start([])
}

fn start_with(backup: Backup) {
  while_stopped(() => {
    for (path, _) in store_files() { scenarios.remove_file(path) }
    for (path, bytes) in backup { scenarios.write_file(path, bytes) }
  })
}

// Does some work on a slow disk, and returns a copy of the store from each moment that it changed.
fn backups_during(work: concurrent fn()) -> List<Backup> {
  set_disk_fault(:slow(100ms))
  (_, backups) = tasks.all(work, () => {
    var found: List<Backup> = [store_files()]
    for _ in 0..60 {
      wait(50ms)
      found.push_unique(store_files())
    }

    found
  })

  set_disk_fault(:ok)
  backups
}

test "an upload outlasts a start with any backup that was taken during it" {
  bytes = "upload".repeat(36)
  scenes.with_sea(() => {
    expect scenes.add_file("all", Sketch {}).status() == 201
    backups = backups_during(() => { expect scenes.put_bytes("all", bytes).status() == 200 })
    current = store_files()
    expect backups.size > 1 and backups.last() == current
    for backup in backups {
      start_with(backup)
      while_stopped(() => {})
    }

    start_with(current)
    url = anonymous().get("/datasets/sea/slice").text_at("url")
    expect anonymous().get(url).body == bytes
  })
}

test "an array is on the disk until staff replace or remove it, whatever becomes of the store" (
  steps: Steps,
) {
  set_time_limit(120s)
  scenes.with_server(() => {
    var model = Model {}
    for step in [Step.upload(:west)] + steps {
      model.take_step(step)
      for bytes, is_kept in model.is_kept {
        expect count_files_containing(bytes) == if is_kept { 1 } else { 0 }
      }
    }
  })
}
