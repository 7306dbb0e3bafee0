// What a saved folder held when the rehearsal began. It's kept in memory, where no trial can change
// what the next one starts with.
import error
import file_details
import io
import system
import tasks
import unix { FileControl, Machine }
import ./links
import ./record { Side }

// A folder comes before the entries in it.
pub type Snapshot { entries: List<Entry> }

// An entry whose origin is phone/accounts/ann, in the saved folder phone, is named accounts/ann.
type Entry { origin: Text, name: Text, mode: Mode, modified: system.FileTime, content: Content }
type Mode = Int where 0 <= it <= 0o7777
type Content = folder | file(bytes: List<u8>) | link(target: List<u8>)

pub fn Snapshot.empty() -> Snapshot { Snapshot { entries: [] } }

pub fn Snapshot.is_empty(self) -> Bool { @entries.is_empty() }

pub fn Snapshot.load(path: Path) -> Snapshot {
  // The files that it holds never take more than half of the machine's memory.
  claim if succeeds {
    any Machine.memory() returned :ok(memory) {
      2 * result.entries.sum(entry => entry.file_size()) <= max(memory.total, 0)
    }
  }

  saved = io.Folder.open_to_read(path)
  listing = saved.walk(enter: _ => true)
  max_bytes = half_of_memory()
  refuse_too_large(saved, listing, max_bytes)

  // A file may have grown since it was listed.
  var entries = List<Entry>(), room = max_bytes
  for found in listing {
    invariant room >= 0 and entries.sum(entry => entry.file_size()) + room == max_bytes

    entry = read_entry(saved, found.name, room)
    room -= entry.file_size()
    entries.push(entry)
  }

  refuse_links_out(entries)
  Snapshot { entries }
}

fn half_of_memory() -> Size {
  match Machine.memory() {
    :ok(memory) => memory.total / 2
    :failed(cause) => fail error.other("can't tell how much memory this machine has: {cause}")
  }
}

fn refuse_too_large(saved: io.Folder, listing: [io.Entry], max_bytes: Int) {
  files = listing.filter(found => found.stat.kind is :file)
  largest = files.max_by(file => file.stat.size) else return

  // Two sparse files can be longer than an Int can count.
  if files.sum(file => i128(file.stat.size)) > max_bytes {
    path = saved.name_of(largest.name)
    fail error.other(
      "the saved files need more than half of this machine's memory, and the largest is {path}"
    )
  }
}

fn read_entry(saved: io.Folder, name: Str, max_bytes: Int) -> Entry {
  stop_if_interrupted()
  details = file_details.metadata_in(saved, name) else fail saved.error(name, :missing)
  content: Content = match details.kind {
    :folder => :folder
    :file => :file(saved.read(name, max_bytes))
    :link => :link(file_details.link_target_in(saved, name))
    else => fail error.other("{saved.name_of(name)} isn't a file, a folder or a link")
  }

  Entry {
    origin: saved.name_of(name),
    name,
    mode: details.mode,
    modified: details.modified,
    content,
  }
}

fn Entry.file_size(self) -> Int {
  if @content is :file(bytes) { bytes.size } else { 0 }
}

// Only the trial's own folder, the copy's parent, is cleared up. So what a client saved through a
// link out of it would still be there in the next trial.
fn refuse_links_out(entries: [Entry]) {
  var targets = Map<Text, Text>()
  for entry in entries {
    if entry.content is :link(target) { targets[entry.name] = system.decode_file_name(target) }
  }

  for entry in entries {
    if entry.content is :link(_)
        and links.leads_out_of_parent(Side.client.state_folder, entry.name, targets) {
      fail error.other(
        "{entry.origin} is a link out of the folder, so trials would share what it leads to"
      )
    }
  }
}

// Fills an empty folder.
pub fn Snapshot.copy_into(self, path: Path) {
  state = io.Folder.open_to_edit(path)
  for entry in @entries {
    stop_if_interrupted()
    entry.create_in(state) catch e { fail entry.copy_error(e) }
  }

  // A folder's own mode may shut the rig out, and filling it changes its time. So those are set
  // after everything in it.
  for entry in reverse @entries {
    mode: Int? = if entry.content is :link(_) { none } else { entry.mode }
    file_details.set_metadata(state, entry.name, mode: mode, modified: entry.modified) catch e {
      fail entry.copy_error(e)
    }
  }
}

fn Entry.create_in(self, state: io.Folder) {
  state.with_parent(@name, (parent, name) => match @content {
    :folder => parent.make_folders(name, durable: false)
    :file(bytes) => {
      file = parent.create_new(name, replacing: none)
      file.add(bytes)
      file.close()
    }
    :link(target) => {
      // The usual calls refuse some targets, such as a/./b and a/../b.
      made = FileControl.any_link_in(target, parent.handle, system.raw_name_bytes(name))
      if made is :failed(reason) { fail reason }
    }
  })
}

fn Entry.copy_error(self, cause: io.Error) -> error.Error {
  error.other("can't copy {@origin}: {cause}")
}

fn stop_if_interrupted() {
  if not tasks.yield_now() { fail error.other("interrupted") }
}
