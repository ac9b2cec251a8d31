import system { FakeDisk }
import unix { FakeProcess }

with Fs, Disk, FileInfo, FileControl = FakeDisk.new(), Process = FakeProcess.new()

test "strangers can come to a process with children, or to a container's first" {
  (pid, children, can) = each((4242, "", false), (4242, "77 ", true), (1, "", true))
  Process.own_pid = pid
  Fs.files["/proc/{pid}/task/{pid}/children"] = copy children.bytes
  expect can_get_strangers() == can
}
