// The most promises kept in a row and the highest score, and the file that holds them.
import io
import json { Json }

// Neither field has a default, so that some other JSON file isn't taken for a record and replaced.
pub data Record { most_kept: Size, high: Size }

// The file says "best" for `most_kept`. The screen's `Best` differs, as it counts skipped throws.
pub Record is Json {
  is_saved = true
  most_kept as "best"
}

pub const blank = Record { most_kept: 0, high: 0 }

// A record is a few dozen bytes, so a file that's larger than this is something else.
const max_bytes = 4096

// How long a save waits for its turn. Another game may have been suspended in the middle of one.
const max_wait = 2s

pub fn load(path: Path) -> Record {
  claim never uses files except [files.read]

  found = io.stat(path) else return blank

  // Reading a pipe or a terminal could wait forever.
  if found.kind is not :file { fail io.error(path, :not_file) }
  json.decode_saved<Record>(io.read(path, max_bytes))
}

// Keeps the higher of each number, since another game may have saved since this one began.
pub fn save(path: Path, reached: Record) {
  claim never uses files except [io.update]

  io.update(path, max_bytes, max_wait, contents => raised(contents, reached))
}

// What to write in place of `contents`, which is none for a missing file.
fn raised(contents: [u8]?, reached: Record) -> List<u8> {
  // Only a record is ever replaced, and by one that reads back with the higher of each number.
  claim succeeds == any before: Record { holds(contents, before) }
  claim every before: Record {
    if succeeds and holds(contents, before) {
      any after: Record {
        json.spells(result, after)
          and is_higher_of(after.most_kept, before.most_kept, reached.most_kept)
          and is_higher_of(after.high, before.high, reached.high)
      }
    }
  }

  saved = if contents is some(bytes) { json.decode_saved<Record>(bytes) } else { blank }
  higher = Record {
    most_kept: max(saved.most_kept, reached.most_kept),
    high: max(saved.high, reached.high),
  }

  json.encode(higher).into_bytes()
}

spec fn holds(contents: [u8]?, saved: Record) -> Bool {
  bytes = contents else return saved.most_kept == 0 and saved.high == 0
  is_utf8(json.unmarked(bytes)) and json.means_as_saved(json.unmarked(bytes), saved)
}

// The number hasn't gone down, and wasn't made up.
spec fn is_higher_of(number: Int, saved: Int, reached: Int) -> Bool {
  number >= saved and number >= reached and (number == saved or number == reached)
}
