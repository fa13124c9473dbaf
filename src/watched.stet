// A file that can tell whether it has changed since it was last read.
import file_details
import io
import system { FileKind, FileTime }

pub type WatchedFile {
  pub readonly path: Path,
  pub readonly contents: List<u8> = [],
  stamp: Stamp? = none,
  // Two changes in quick succession can leave the same stamp. So the contents are compared too,
  // until they've been read at a time when the stamp had settled.
  is_stamp_enough: Bool = false,
}

pub fn WatchedFile.new(path: Path) -> WatchedFile { WatchedFile { path } }

// One that isn't an ordinary file, such as a pipe, is only read the first time.
pub fn WatchedFile.read(edit self) {
  if @is_read_once() { return }

  // The stamp comes first, so that a change during the read is noticed later.
  @stamp = stamp_of(@path)
  @is_stamp_enough = @stamp is some(stamp) and stamp.is_settled(Clock.now())
  @contents = io.read(@path)
}

// A file that can't be read has changed, and `read` then says what's wrong with it.
pub fn WatchedFile.has_changed(edit self) -> Bool {
  if @is_read_once() { return false }
  stamp = @stamp else return true
  {
    if stamp_of(@path) != stamp { return true }
    if @is_stamp_enough { return false }
    is_settled = stamp.is_settled(Clock.now())
    if io.read(@path) != @contents { return true }
    @is_stamp_enough = is_settled
    false
  } catch _ {
    true
  }
}

fn WatchedFile.is_read_once(self) -> Bool { @stamp is some(stamp) and stamp.kind is not :file }

// A program can put `modified` back, as `cp -p` does, but not `changed`.
data Stamp {
  kind: FileKind,
  device: Int,
  inode: Int,
  size: Int,
  modified: FileTime,
  changed: FileTime,
}

// Returns none if the file is missing.
fn stamp_of(path: Path) -> Stamp? {
  file = try file_details.metadata(path, follow: true)
  Stamp {
    kind: file.kind,
    device: file.device,
    inode: file.inode,
    size: file.size,
    modified: file.modified,
    changed: file.changed,
  }
}

// The disk's clock has ticked since the change, so another would leave a different stamp. A disk
// that only keeps whole seconds may count them in twos.
fn Stamp.is_settled(self, now: Moment) -> Bool {
  longest_tick = if @changed.subsecond_nanos == 0 { 2s } else { 20ms }
  now - @changed.moment() > longest_tick + 30ms  // The disk's clock may lag behind ours.
}
