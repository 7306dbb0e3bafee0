import system { FakeDisk }
import unix { FileInfo, Process }

// This disk's modes deny access as they would to any user but root.
with Fs, Disk, FileInfo, FileControl = FakeDisk.new(), Process = unix.FakeProcess.new()

test "read-only folders are removed, even if they've moved or the work fails" {
  breaks_off = each(false, true)
  has_finished = with_folder(folder => {
    io.make_folders("{folder}/accounts/ann")
    io.save("{folder}/accounts/ann/card", "4242")
    io.make_folders("{folder}/outbox")
    file_details.make_symlink("accounts/ann", "{folder}/current")
    file_details.chmod("{folder}/accounts/ann/card", 0o400)
    file_details.chmod("{folder}/accounts/ann", 0o500)
    file_details.chmod("{folder}/accounts", 0o555)
    file_details.chmod("{folder}/outbox", 0o3770)
    io.rename("{folder}/accounts", "{folder}/moved")
    if breaks_off { fail io.error("work", :closed) }
    true
  }) catch io.Error { reason: :closed, .. } {
    false
  }

  expect has_finished != breaks_off and io.list_names("/tmp") == []
}
