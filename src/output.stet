// Writes an output that's made in pieces. `Route` says which output is written in which way.
import cores
import crc
import file_changes { SaveOptions }
import file_details
import io
import sockets
import system { FileId }
import tasks

// What follows the last piece. The checksum is the CRC-32 of all the pieces, in four bytes.
pub type Ending = nothing | checksum

// `io.save_or_print` can write to anything, but the cores can't call its `add`, so they stand idle
// while it writes. The two usual kinds of long output have quicker routes of their own.
type Route =
  | short                        // to anywhere, and made on one core
  | standard_output              // printed while later pieces are made
  | plain_file(io.Folder, Path)  // written and synced while later pieces are made
  | other_path                   // a link, a pipe, a device or a bad path

// An output with no more pieces than this isn't worth starting the cores for.
const few_pieces = 8

const batch_size = 32
const pause_between_syncs = 200us
const most_reserved = 128 << 20

// A save that's stopped has to wait for the sync that's under way. A second Ctrl-C doesn't.
const time_to_clean_up = 30s

// How far the writing has got.
data Progress {
  ending: Ending,
  pieces: Size = 0,
  size: Size = 0,
  checksum: u32 = 0,
  reserved: Size = 0,
}

fn Progress.count(edit self, piece: [u8]) {
  @pieces += 1
  @size += piece.size
  if @ending == :checksum { @checksum = crc.crc32(@checksum, piece) }
}

fn Progress.last_bytes(self) -> List<u8> {
  if @ending == :checksum { @checksum.le_bytes().list() } else { [] }
}

// Writes `make(0)` to `make(count - 1)` in order, to wherever `io.save_or_print` would. Like that
// function, it saves a file durably, and whole or not at all. A signal such as Ctrl-C still ends
// the program, but only once the unfinished file has been removed.
pub fn write<E: Copy>(
  out: Path?,
  count: Size,
  ending: Ending,
  make: concurrent fn(Int) -> List<u8> fails E | io.Error,
) fails E | io.Error {
  if is_stream(out) { return write_pieces(out, count, ending, make) }
  (_, received) = sockets.until_signal([:int, :term, :hup], time_to_clean_up, () => {
    write_pieces(out, count, ending, make) catch e {
      if not tasks.is_canceled() { fail e }
    }
  })

  if received is some(signal) {
    Signals.exit_with_signal(signal)
    tasks.quit(signal.exit_code())
  }
}

// A pipe or a device has nothing to clean up, and a write that's stuck there would delay a signal.
// If the path is bad, the save will say so.
fn is_stream(out: Path?) -> Bool {
  path = out else return true
  (io.stat(path) catch _ { none }) is some(stat) and stat.kind != :file
}

fn write_pieces<E: Copy>(
  out: Path?,
  count: Size,
  ending: Ending,
  make: concurrent fn(Int) -> List<u8> fails E | io.Error,
) fails E | io.Error {
  match route_for(out, count) {
    :short => write_in_batches(out, count, ending, batch => batch.map(i => make(i)))
    :standard_output => print(count, ending, make)
    :plain_file(folder, path) => save(folder, path, count, ending, make)
    :other_path => write_in_batches(out, count, ending, batch => cores.map(batch, i => make(i)))
  }
}

fn route_for(out: Path?, count: Size) -> Route {
  if count <= few_pieces { return :short }
  path = out else return :standard_output
  folder = folder_of_plain_file(path) else return :other_path
  :plain_file(folder, path)
}

// Returns none for a link, a pipe or a device, and if anything is wrong with the path, since
// `io.save_or_print` knows what to do or say about those.
fn folder_of_plain_file(path: Path) -> io.Folder? {
  (if io.stat_no_follow(path) is some(stat) and stat.kind != :file {
    none
  } else if Disk.open_to_change(:path(path)) is :ok(handle) {
    some(file_details.folder_of(io.File.of(handle, "")))
  } else {
    none
  }) catch _ {
    none
  }
}

// Takes turns at making a batch of pieces from their numbers, and writing it.
fn write_in_batches<E>(
  out: Path?,
  count: Size,
  ending: Ending,
  make_batch: fn(List<Int>) -> List<List<u8>> fails E | io.Error,
) fails E | io.Error {
  io.save_or_print(out, add => {
    var progress = Progress { ending }
    for first in 0..count by batch_size {
      batch = List.filled_by(min(batch_size, count - first), i => first + i)
      for piece in make_batch(batch) {
        add(piece)
        progress.count(piece)
      }
    }

    add(progress.last_bytes())
  })
}

// Makes the pieces on all cores, and passes them to `add` one at a time.
inline fn in_order<E: Copy>(
  count: Size,
  ending: Ending,
  make: concurrent fn(Int) -> List<u8> fails E | io.Error,
  add: concurrent fn(edit Progress, take List<u8>) fails E | io.Error,
) -> Progress fails E | io.Error {
  cores.fold_stream(
    0,
    (edit next) => if next < count { some(replace(edit next, next + 1)) } else { none },
    :in_order,
    Progress { ending },
    i => make(i),
    add,
  ).0
}

fn print<E: Copy>(
  count: Size,
  ending: Ending,
  make: concurrent fn(Int) -> List<u8> fails E | io.Error,
) fails E | io.Error {
  done = in_order(count, ending, make, (edit progress, take piece) => {
    progress.count(piece)
    io.with_stdout(add => add(piece))
  })

  io.with_stdout(add => add(done.last_bytes()))
}

fn save<E: Copy>(
  folder: io.Folder,
  path: Path,
  count: Size,
  ending: Ending,
  make: concurrent fn(Int) -> List<u8> fails E | io.Error,
) fails E | io.Error {
  text = path.display()
  name = text.cut_last('/').1 else text
  file_changes.with_uncommitted_file_in(folder, name, SaveOptions { mode: 0o666 }, draft => {
    file = draft.file
    done = tasks.cancel_when(
      () => in_order(count, ending, make, (edit progress, take piece) => {
        at = progress.size
        progress.count(piece)
        progress.reserve_ahead(file, count)
        check(path, Disk.write_at(file, at, piece))
      }),
      () => keep_syncing(file),
    )
    last = done.last_bytes()
    check(path, Disk.write_at(file, done.size, last))
    if Disk.resize(file, done.size + last.size) is :failed(reason) { fail io.error(path, reason) }
    draft.commit()
  }) catch io.Error(e) {
    // The folder has no name of its own to put in a message.
    fail if e.path == folder.name_of(name) { io.error(path, e.reason) } else { e }
  }
}

fn check(path: Path, outcome: Disk.write_at) fails io.Error {
  if outcome is :failed(reason) { fail io.error(path, reason) }
}

// Writes are quicker into space that's been reserved. They work without it, so a refusal is
// ignored.
fn Progress.reserve_ahead(edit self, file: FileId, all_pieces: Size) {
  if @size <= @reserved { return }
  end = @size + min(@size / @pieces * (all_pieces - @pieces), most_reserved)
  _ = Disk.reserve(file, @reserved, end - @reserved)
  @reserved = end
}

// Keeps the disk busy while later pieces are made, so that the last sync has little left to do. If
// one of these fails, so does every later write, and the commit.
fn keep_syncing(file: FileId) {
  while tasks.sleep(pause_between_syncs) is :woke {
    // A sync that was canceled would run on, and could be taken for the commit's own.
    if tasks.uncanceled(forever, () => Disk.sync_yielding(file, false)) is not :done { return }
  }
}
