// An open file whose reads fail once it has changed, since `cp` and `cat` take no lock.
import file_details
import io
import system { FileTime }
import ./encoding { Damage }

pub type WatchedFile { pub readonly file: io.File, pub readonly opened: Stamp }

// Tells one state of a file from the next. `cp -p` can put `modified` back, but not `changed`,
// which some disks don't keep. It misses a write that keeps the size, and comes within one tick of
// the disk's clock after the write before it.
pub data Stamp { size: Int, modified: FileTime, changed: FileTime }

pub fn WatchedFile.new(take file: io.File) -> WatchedFile {
  WatchedFile { opened: stamp_of(file), file }
}

fn stamp_of(file: io.File) -> Stamp {
  found = file_details.metadata_of(file)
  Stamp { size: found.size, modified: found.modified, changed: found.changed }
}

pub fn WatchedFile.refuse_change(self) {
  claim if succeeds {
    last file_details.metadata_of returned now
      and (now.size, now.modified, now.changed) == (@opened.size, @opened.modified, @opened.changed)
  }

  if stamp_of(@file) != @opened { fail Damage.changed }
}

// Every read of a stack comes through here, so no byte of another one is used, or taken for damage.
pub fn WatchedFile.read(self, at: Int, size: Int) -> List<u8> {
  claim after io.File.read_exact(_, _, _) returned _ {
    if succeeds { WatchedFile.refuse_change(self) returned _ }
  }

  bytes = @file.read_exact(at, size)
  @refuse_change()
  bytes else fail Damage.cut_short
}
