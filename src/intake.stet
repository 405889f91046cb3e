// Finds the dumps that the command line names, and reads them on all cores.

import cores
import crc
import file_trees
import io
import sha256
import ./catalog { Arrival, Digest }
import ./dump { Dump, Unreadable }
import ./signature { Helper }
import ./symbols { Symbols }

// Damage can leave a file of any size, and running out of memory would end the whole run. So a file
// that's larger than this isn't held in memory until its checksum is known to be right.
const max_unchecked_size = 1 << 20

pub data Skipped { path: Path, reason: Text }

// What dumps are read with. Their signatures are taken with `helpers` and `symbols`, and their
// calls are searched for the helpers in `watched`.
pub data Reading { helpers: List<Helper>, symbols: Symbols, watched: List<Helper> }

// Every file that was found is in one of the two lists, apart from the program's own.
pub data Batch { reading: read Reading, arrivals: List<Arrival> = [], skipped: List<Skipped> = [] }

// `below` is its path from the place that the command line named.
data Found { below: Text, path: Path }

type Outcome = arrived(Arrival) | skipped(Skipped)

// Reads each file, and all that's below each folder. A file that can't be read doesn't stop the
// rest.
pub fn read_batch(places: [Path], reading: Reading, catalog_path: Path) -> Batch {
  var batch = Batch { reading }, files = List<Path>()
  for place in places {
    found = find_files(place, edit batch.skipped) catch e {
      batch.skipped.push(Skipped { path: place, reason: "{e.reason}" })
      continue
    }

    for file in found { files.push(file.path) }
  }

  for outcome in cores.map(files, file => read_outcome(file, reading)) {
    match outcome {
      :arrived(arrival) => batch.arrivals.push(arrival)
      :skipped(skipped) => batch.skipped.push(skipped)
    }
  }

  batch.skipped.retain(skipped => not is_own_file(skipped.path, catalog_path))
  batch
}

// Returns true for the catalog, and for the hidden file of a save that's under way or was killed.
// The catalog is known by where it is, since each save replaces it with another file.
fn is_own_file(path: Path, catalog_path: Path) -> Bool {
  if path.name() is some(name) and file_trees.is_unfinished(name.bytes) { return true }

  // A path that can't be resolved is reported, like any other that can't be read.
  (io.is_within(path, catalog_path) and io.is_within(catalog_path, path)) catch _ { false }
}

// Returns the files in order of their paths. This doesn't use io.walk, which gives up on a whole
// folder for one entry that can't be looked up, and says nothing of one that a damaged disk lists
// but can't find.
fn find_files(place: Path, edit skipped: List<Skipped>) -> List<Found> {
  stat = io.stat(place) else fail io.error(place, :missing)
  if stat.kind is not :folder { return [Found { below: "", path: place }] }

  top = io.Folder.open_to_read(place)
  var files = List<Found>(), folders = List<Found>()
  look_through(top, place, "", edit files, edit folders, edit skipped)
  while folders.pop() is some(next) {
    look_through(
      top.subfolder(next.below),
      place,
      "{next.below}/",
      edit files,
      edit folders,
      edit skipped,
    ) catch e {
      skipped.push(Skipped { path: next.path, reason: "{e.reason}" })
    }
  }

  files.sort_by(file => file.below[..])
  files
}

// Adds each entry of the folder, which is at `prefix` below `place`, to one of the three lists.
fn look_through(
  folder: io.Folder,
  place: Path,
  prefix: Str,
  edit files: List<Found>,
  edit folders: List<Found>,
  edit skipped: List<Skipped>,
) {
  for name in folder.list_names() {
    below = "{prefix}{name}"
    path = place.inside(below) else panic("a listing's names are valid")
    stat = look_up(folder, name) catch e {
      skipped.push(Skipped { path, reason: "{e.reason}" })
      continue
    }

    edit list = if stat.kind is :folder { folders } else { files }
    list.push(Found { below, path })
  }
}

fn look_up(folder: io.Folder, name: Str) -> io.Stat {
  folder.stat(name) else fail folder.error(name, :missing)
}

fn read_outcome(path: Path, reading: Reading) -> Outcome {
  (crash, digest) = read_dump(path) catch e {
    reason = match e {
      io.Error(error) => "{error.reason}"
      Unreadable(problem) => Text(problem.message)
    }

    return :skipped(Skipped { path, reason })
  }

  :arrived(Arrival {
    digest,
    path: path.display(),
    fault: crash.fault,
    signature: signature.of(crash, reading.helpers, reading.symbols),
    builds: signature.builds_relied_on(crash, reading.helpers, reading.symbols),
    helpers_called: signature.helpers_called(crash, reading.watched, reading.symbols),
  })
}

pub fn read_dump(path: Path) -> (Dump, Digest) {
  claim before io.File.read_all(_, max_bytes) {
    max_bytes <= max_unchecked_size or (last checked_size returned size and max_bytes == size)
  }

  // A stray file in a folder of dumps may be huge, so its first bytes are checked before it's read.
  file = io.open(path)
  if file.read_exact(0, dump.magic.size) != dump.magic.bytes { fail Unreadable.not_a_dump }

  contents = file.read_all(max_unchecked_size) catch io.Error { reason: :too_large, .. } {
    file.read_all(checked_size(file))
  }

  (dump.decode(contents), sha256.sha256(contents))
}

// Returns the file's size if its checksum is right, and holds only a piece of it at a time.
fn checked_size(file: io.File) -> Size {
  size = file.size()
  if size > dump.max_size { fail Unreadable.too_large }
  body_size = Size.of(size - dump.checksum_size) else fail Unreadable.truncated

  var checksum: u32 = 0
  file.read_with(max_bytes: body_size, piece => { checksum = crc.crc32(checksum, piece) })
  stored = file.read_exact(body_size, dump.checksum_size) else fail Unreadable.truncated
  if stored.le32(0) != checksum { fail Unreadable.bad_checksum }
  size
}
