import system { FakeDisk }
import ./wren { Process }

with Fs, Disk, FileInfo, FileControl = FakeDisk.new()

// Returns a dump of exactly this size, which has no calls and is otherwise all stack.
fn dump_of_size(size: Size) -> List<u8> {
  var file = wren.write_dump(Process { crash_id: 0, fault: :abort, modules: [], calls: [] })
  file.truncate(file.size - dump.checksum_size)
  file.grow_to(size - dump.checksum_size, 0xcc)
  file.put_le32(crc.crc32(0, file))
  file
}

test "a dump reads the same on both sides of the size at which it's checked first" {
  var file = dump_of_size(max_unchecked_size + each(0, 1))
  Fs.files["sound"] = file
  (crash, digest) = read_dump("sound")
  expect crash.fault == :abort and digest == sha256.sha256(file)

  file[file.size - 5] ^= 1
  Fs.files["damaged"] = file
  expect read_dump("damaged") fails Unreadable.bad_checksum
  expect checked_size(io.open("damaged")) fails Unreadable.bad_checksum
}
