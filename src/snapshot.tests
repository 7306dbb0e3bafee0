import system { FakeDisk }
import unix { FileInfo, Machine, Process }
import ./scratch

// This disk's modes deny access as they would to any user but root.
with Fs, Disk, FileInfo, FileControl = FakeDisk.new(), Process = unix.FakeProcess.new()
with Machine = unix.FakeMachine.new()

fn add_link(name: Str, target: [u8]) {
  io.Folder.open_to_edit("saved").with_parent(name, (parent, last) => {
    expect FileControl.any_link_in(target, parent.handle, last) is :done
  })
}

fn save_phone() {
  Fs.files["saved/.session"] = [0, 255, 10]
  Fs.files["saved/accounts/ann/card"] = [42]
  Fs.files["saved/empty"] = []
  io.make_folders("saved/outbox")
  add_link("current", "accounts/./ann/")
  file_details.chmod("saved/.session", 0o4777)
  file_details.chmod("saved/accounts/ann/card", 0o400)
  file_details.chmod("saved/accounts/ann", 0o500)
  file_details.chmod("saved/accounts", 0o555)
  file_details.chmod("saved/outbox", 0o3770)
}

// Returns a line for each entry, with its mode and what it holds.
fn describe(folder: Path) -> Text {
  io
    .walk(folder, enter: _ => true)
    .map(found => {
      details = file_details.metadata(found.path, follow: false) else panic("it was just listed")
      mode = details.mode.to_radix(8, 3)
      match details.kind {
        :file => "{found.name} {mode} {io.read(found.path).map(byte => Int(byte))}"
        :link => "{found.name} -> {file_details.link_target(found.path).utf8_lossy()}"
        else => "{found.name} {mode} {details.kind}"
      }
    })
    .join("\n")
}

test "each copy has the names, bytes, modes and links that the folder had when it was loaded" {
  save_phone()
  saved = Snapshot.load("saved")
  io.save("saved/later", "x")
  for _ in 0..2 {
    scratch.with_folder(state => {
      saved.copy_into(state)
      expect describe(state) == """
        .session 4777 [0, 255, 10]
        accounts 555 folder
        accounts/ann 500 folder
        accounts/ann/card 400 [42]
        current -> accounts/./ann/
        empty 644 []
        outbox 3770 folder
        """
      io.open_to_write("{state}/empty").add("x")
    })
  }

  expect io.read("saved/empty") == []
}

type Nanos = Int where 0 <= it < 1_000_000_000

fn list_times(folder: Path) -> List<(Text, system.FileTime)> {
  io.walk(folder, enter: _ => true).map(found => {
    details = file_details.metadata(found.path, follow: false) else panic("it was just listed")
    (found.name, details.modified)
  })
}

test "every file, folder and link keeps its time" (times: [(i32, Nanos); 7]) {
  save_phone()
  phone = io.Folder.open_to_edit("saved")
  for at, found in phone.walk(enter: _ => true) {
    (seconds, nanos) = times[at]
    modified = system.FileTime.from_seconds(seconds, nanos)
    file_details.set_metadata(phone, found.name, modified: modified)
  }

  expected = list_times("saved")
  io.make_folders("state")
  Snapshot.load("saved").copy_into("state")
  expect list_times("state") == expected
}

test "a copy that doesn't fit names the saved file" {
  save_phone()
  saved = Snapshot.load("saved")
  io.make_folders("state")
  Fs.free_bytes = 0
  outcome = {
    saved.copy_into("state")
    Text("copied")
  } catch e {
    "{e}"
  }

  expect outcome.contains("can't copy") and outcome.contains("saved/.session")
}

test "a folder is refused, unread, just if its files exceed half of memory" (sizes: [u8; 4]) {
  names: List<Text> = ["saved/one", "saved/inner/two", "saved/inner/deeper/three", "saved/.four"]
  for at, name in names { Fs.files[name] = List.filled(sizes[at], u8(0)) }
  add_link("link", "one")

  needed = 2 * sizes.sum(size => Int(size))
  total = max(needed + each(-100, -2, -1, 0, 1), 0)
  Machine.memory_info = unix.Memory { total, available: 0 }
  if needed <= total {
    expect Snapshot.load("saved").entries.size == 7
    return
  }

  // Reading any of them would now give another error.
  phone = io.Folder.open_to_edit(".")
  for name in names { file_details.set_metadata(phone, name, mode: 0) }
  outcome = "{Snapshot.load("saved").entries.size} entries" catch e { "{e}" }
  expect outcome.contains("more than half of this machine's memory")
  expect names.find_where(name => outcome.contains(name)) is some(at) and sizes[at] == sizes.max()
}

// Adds the link accounts/link to a folder whose other links lead down, up and back to the top.
fn save_phone_with_link(target: Str) {
  io.make_folders("saved/accounts/ann/cards")
  add_link("down", "accounts/ann/cards")
  add_link("accounts/ann/top", "../..")
  add_link("up", "..")
  add_link("accounts/link", target)
}

test "a link keeps its target if nothing that's saved through it can outlast the trial" {
  target = each(
    "ann",
    ".",
    "..",
    "ann/..//ann/.",
    "nowhere",
    "link",
    "link/../../../..",
    "../down/../../../x",
    "../../x",
    "/dev/null",
  )
  save_phone_with_link(target)
  saved = Snapshot.load("saved")
  scratch.with_folder(state => {
    saved.copy_into(state)
    expect describe(state) == describe("saved")
  })
}

test "a link that leads out of the trial is refused, even if it gets there by other links" {
  target = each(
    "/here/saved/accounts/ann",
    "/nowhere",
    "/dev/null2",
    "../../..",
    ".//../../../x",
    "nowhere/../../../../x",
    "ann/top/../../x",
    "../up/../x",
    "../up/client/up/../x",
  )
  save_phone_with_link(target)
  outcome = "{Snapshot.load("saved").entries.size} entries" catch e { "{e}" }
  expect outcome.contains("saved/accounts/link") and outcome.contains("a link out of the folder")
}
