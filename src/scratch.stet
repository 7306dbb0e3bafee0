// A temporary folder that's removed whatever permissions have been set in it.
import file_details
import file_trees
import io
import tasks
import unix { FileControl }

const unlocked_mode = 0o700

// Calls `work` with a new folder, and removes it however that ends. Any programs that use it have
// to be gone by then.
pub fn with_folder<R: Owned, E>(work: fn(Path) -> R fails E | io.Error) -> R {
  io.with_temp_folder(folder => {
    done = work(folder) catch e {
      unlock_folders(folder)
      fail e
    }

    unlock_folders(folder)
    done
  })
}

// Only root can empty a read-only folder. This follows no link, and leaves files alone, since one
// may have another name outside. A failure is ignored, since the removal reports whatever it has to
// leave.
fn unlock_folders(top: Path) {
  tasks.uncanceled(forever, () => {
    // The removal would leave a link that has taken the folder's place.
    if file_details.metadata(top, follow: false)?.kind != :folder {
      return io.remove(top, durable: false)
    }

    file_details.chmod(top, unlocked_mode)
    file_trees.walk_to_edit(top, entry => {
      if entry.event is :found(:folder) {
        _ = FileControl.chmod_in(entry.folder, entry.name, unlocked_mode)
      }

      :enter
    })
  }) catch _ {}
}
