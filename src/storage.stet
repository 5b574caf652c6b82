// Keeps the pattern's file up to date, without overwriting what anyone else has put there.
import io
import ./design { Design }
import ./pattern_file

pub type Storage {
  // The design that the file is known to hold. After a save that failed, there's none.
  pub readonly saved: Design?,
  // What the file may hold without anyone else having changed it. A save that fails may still have
  // replaced the file, so there can be several.
  own_contents: List<Text>,
}

pub data Failure { message: Text }

// A missing file is an empty pattern, and isn't made until there's something to save.
pub fn Storage.open(path: Path) -> Storage {
  claim never uses files except [files.read]
  claim if succeeds {
    result.saved is some(saved) and match result.own_contents {
      [] => io.read_text failed io.Error { reason: :missing, .. } and saved == Design {}
      [own] => any io.read_text(from, _) returned text {
        from == path and text == own and pattern_file.read(text) == saved
      }
      else => false
    }
  }

  text = read_ordinary_file(path) catch e {
    if e.reason is :missing { return Storage { saved: Design {}, own_contents: [] } }
    fail Failure { message: e.unquoted() }
  }

  saved = pattern_file.read(text) catch bad {
    fail Failure { message: "{path.display()}, line {bad.line_number}: {bad.reason}" }
  }

  Storage { saved, own_contents: [text] }
}

// Reading a pipe or a device might never end. `io.read_text` refuses a folder by itself.
fn read_ordinary_file(path: Path) -> Text {
  if io.stat(path) is some(stat) and stat.kind is not :file | :folder {
    fail io.error(path, :not_file)
  }

  io.read_text(path)
}

// A file that can't be looked at isn't known to be missing. `confirm` says what's wrong with it.
pub fn is_missing(path: Path) -> Bool {
  claim never uses files except [files.read]

  stat = io.stat(path) catch _ { return false }
  stat is none
}

// Fails unless the file is still as this run last read or saved it.
pub fn Storage.confirm(self, path: Path) {
  claim never uses files except [files.read]
  claim succeeds
    == any io.read_text(from, _) returned text { from == path and @own_contents.has(text) }

  text = read_ordinary_file(path) catch e { fail Failure { message: e.unquoted() } }
  if not @own_contents.has(text) { fail changed_elsewhere(path) }
}

fn changed_elsewhere(path: Path) -> Failure {
  Failure { message: "another program has changed {path.display()}" }
}

data ChangedElsewhere {}

// The screen stands still during a save, so it doesn't wait long for another program's.
const longest_wait = 2s

pub fn Storage.save(edit self, path: Path, design: Design) {
  claim never uses files except [io.update]
  claim succeeds == io.update returned _
  claim @saved == if succeeds { some(design) } else { none }

  // A text only counts as this run's own once the check has let it into the file.
  claim every own in @own_contents {
    (old @own_contents).has(own)
      or (own == pattern_file.write(design) and (succeeds or Storage.replacement returned _))
  }

  text = pattern_file.write(design)
  @saved = none
  io.update(path, wait: longest_wait, f: had => {
    contents = @replacement(had, text)
    @own_contents.push_unique(text)
    contents
  }) catch e {
    match e {
      ChangedElsewhere(_) => fail changed_elsewhere(path)
      io.Error(error) => fail Failure { message: error.unquoted() }
    }
  }

  self = Storage { saved: design, own_contents: [text] }
}

// The file's new contents, unless they would replace something else that isn't this run's own.
fn Storage.replacement(self, had: [u8]?, text: Str) -> List<u8> {
  claim fails
    == (had is some(bytes)
      and bytes != text.bytes
      and every own in @own_contents { own.bytes != bytes })
  claim if succeeds { result == text.bytes }

  if had is some(bytes)
      and bytes != text.bytes
      and not @own_contents.any(own => own.bytes == bytes) {
    fail ChangedElsewhere {}
  }

  copy text.bytes
}
