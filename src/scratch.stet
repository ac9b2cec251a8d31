// An actor's scratch file. It has no name, so Linux frees it however the actor ends.
import file_changes
import io
import system
import ./footprint { block_bytes }
import ./usage { Amount }

pub type Scratch { file: io.File, pub readonly size: Amount = 0 }

pub fn Scratch.create(folder: Path) -> Scratch {
  Scratch { file: file_changes.create_unnamed(folder) }
}

pub fn Scratch.resize(edit self, size: Amount) {
  claim before io.File.resize(_, asked) { asked == size }
  claim if succeeds {
    @size == size and (size == old @size or io.File.resize returned _)
  }

  if size != @size { @file.resize(size) }
  @size = size
}

pub fn Scratch.write(self, bytes: Amount) {
  require bytes == 0 or @size >= block_bytes

  // However much is written, the file doesn't grow.
  claim before io.File.write_at(_, at, block) { at + block.size <= @size }

  filler = List.filled(min(bytes, block_bytes), u8(0xa5))
  for done in 0..bytes by block_bytes {
    @file.write_at(@offset(done), filler.first_items(bytes - done))
  }
}

pub fn Scratch.read(self, bytes: Amount) {
  require bytes == 0 or @size >= block_bytes

  var buffer = List.filled(min(bytes, block_bytes), u8(0))
  for done in 0..bytes by block_bytes {
    _ = @file.read_at(@offset(done), edit buffer[..min(bytes - done, block_bytes)])
  }
}

// Goes back to the start after the file's last block.
fn Scratch.offset(self, done: Amount) -> Amount {
  done / block_bytes % (@size / block_bytes) * block_bytes
}
