// A test that says `with home` gets a fake disk, with a session in the folder home.
import clock { FakeRandom }
import system { Disks, FakeDisk, FakeLog, FakeStdout }
import unix { FakeStderr }
import ./tests/helpers/sessions { full_session }

fn disk_with_session() -> FakeDisk {
  var disk = FakeDisk.new()
  disk.files["home/session.json"] = full_session.bytes
  disk
}

with Fs, Disk, Disks, FileInfo, FileControl = disk_with_session(),
  Random = FakeRandom.new(),
  Log = FakeLog.new(),
  Stdout = FakeStdout.new(),
  Stderr = FakeStderr.new()
