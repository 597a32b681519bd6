import tasks
import server/saved_state
import server/scenarios { count_files_containing, send_sigterm, set_disk_fault, start, wait }
import ./scenes { Sketch, ask, bytes_of }

with scenarios

test "a lost store's arrays, and files that aren't the server's, outlast a write and a restart" {
  name = each("0123456789abcdef0123456789abcdef", "lost+found/12")
  scenes.with_server_on([("data/arrays/{name}", "precious")], () => {
    expect scenes.declare(Sketch {}).status() == 201
    send_sigterm()
    start([])
    expect scenes.declare(Sketch {}).status() == 204
    expect count_files_containing("precious") == 1
  })
}

test "an array that an earlier build's backup lists as arriving is kept" {
  scenes.with_server_on([("data/arrays/0123", "precious")], () => {
    while_stopped(() => scenarios.main_host().run_function(() => {
      with saved_state.Store = database.open() {
        database.change(rules.no_caller(), (state, _) => state.marks.put("0123", :arriving))
      }
    }))

    expect scenarios.stored_rows("loose").size == 1
    while_stopped(() => {})
    expect count_files_containing("precious") == 1
  })
}

type Meridian = west | east

// `restore` puts back the store's last backup, which has no arrays. Before there is one, it leaves
// no store at all.
type Step = upload(Meridian) | remove(Meridian) | back_up | restore | restart
type Steps = List<Step> where it.size <= 8

type Model {
  held: Map<Meridian, Text> = Map(),
  held_at_backup: Map<Meridian, Text> = Map(),
  backup: Backup = [],
  is_kept: Map<Text, Bool> = Map(),  // by the bytes of each upload so far
}

// Each of the store's files, by its path.
type Backup = List<(Text, List<u8>)>

fn store_files() -> Backup {
  scenarios.main_host().edit_disk(disk => {
    disk.files.filter_map((path, bytes) => if path.contains("data/state.") {
      (path, bytes)
    } else {
      none
    })
  })
}

fn Model.take_step(edit self, step: Step) {
  match step {
    :upload(file) => {
      _ = scenes.declare(Sketch {})
      _ = scenes.add_file(file.name, Sketch { longitude: `{"values":[` + "{90 * Int(file)}]}" })
      bytes = "upload {@is_kept.size}".pad_end(54, '.')
      expect scenes.put_bytes(file.name, bytes).status() == 200
      @is_kept[bytes] = true
      if @held.put(file, bytes) is some(replaced) { @is_kept[replaced] = false }
    }
    :remove(file) => {
      reply = scenes.staff().delete("/datasets/sea/files/{file.name}")
      expect reply.status() == if @held.has(file) { 204 } else { 404 }
      if @held.swap_remove(file) is some(removed) { @is_kept[removed] = false }
    }
    :back_up => while_stopped(() => {
      @backup = store_files()
      @held_at_backup = @held
    })
    :restore => {
      start_with(@backup)
      @held = @held_at_backup
    }
    :restart => while_stopped(() => {})
  }
}

fn Model.check_arrays(self) {
  for bytes, is_kept in @is_kept {
    expect count_files_containing(bytes) == if is_kept { 1 } else { 0 }
  }
}

fn while_stopped(work: fn()) {
  send_sigterm()
  work()
  start([])
}

fn start_with(backup: Backup) {
  while_stopped(() => {
    for (path, _) in store_files() { scenarios.remove_file(path) }
    for (path, bytes) in backup { scenarios.write_file(path, bytes) }
  })
}

// Does some work on a slow disk, and also returns a copy of the store for each time that it
// changed.
fn backups_during<T: Owned>(work: concurrent fn() -> T) -> (T, List<Backup>) {
  set_disk_fault(:slow(100ms))
  (done, backups) = tasks.all(work, () => {
    var found: List<Backup> = [store_files()]
    for _ in 0..60 {
      wait(50ms)
      found.push_unique(store_files())
    }

    found
  })

  set_disk_fault(:ok)
  expect backups.last() == store_files()
  (done, backups)
}

test "an upload outlasts a start with any backup that was taken during it" {
  bytes = "upload".repeat(36)
  scenes.with_sea(() => {
    expect scenes.add_file("all", Sketch {}).status() == 201
    (reply, backups) = backups_during(() => scenes.put_bytes("all", bytes))
    current = store_files()
    expect reply.status() == 200 and backups.size > 1
    for backup in backups {
      start_with(backup)
      while_stopped(() => {})
    }

    start_with(current)
    expect bytes_of(ask("")) == bytes
  })
}

test "an array is on the disk until staff replace or remove it, whatever becomes of the store" (
  steps: Steps,
) {
  set_time_limit(120s)
  scenes.with_server(() => {
    var model = Model {}
    for step in [Step.upload(:west)] + steps {
      model.take_step(step)
      model.check_arrays()
    }
  })
}

type Change = Step where it is :upload(_) | :remove(_)
type Changes = List<Change> where it.size <= 3

test "no start deletes an array that staff have kept, whenever its backup was taken" (
  changes: Changes,
) {
  set_time_limit(120s)
  scenes.with_server(() => {
    var model = Model {}, backups: List<Backup> = [[]]
    for change in [Step.upload(:west)] + changes {
      (next, taken) = backups_during(() => {
        var changed = copy model
        changed.take_step(change)
        changed
      })

      model = next
      backups += taken
    }

    for backup in backups {
      start_with(backup)
      model.take_step(:restart)
      model.check_arrays()
    }
  })
}
