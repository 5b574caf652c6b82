// Keeps the pattern's file up to date, without overwriting what anyone else has put there.
import io
import ./pattern_file { Design }

pub type Storage {
  // The design that the file is known to hold.
  pub readonly saved: Design,
  // What the file may hold without anyone else having changed it. A save that fails may still have
  // replaced the file, so there can be several.
  own_contents: List<Text>,
}

pub data Failure { message: Text }

// A missing file is an empty pattern, and isn't made until there's something to save.
pub fn Storage.open(path: Path) -> Storage {
  text = io.read_text(path) catch e {
    if e.reason is :missing { return Storage { saved: Design {}, own_contents: [] } }
    fail Failure { message: e.unquoted() }
  }

  saved = pattern_file.read(text) catch bad {
    fail Failure { message: "{path.display()}, line {bad.number}: {bad.reason}" }
  }

  Storage { saved, own_contents: [text] }
}

data ChangedElsewhere {}

// The screen stands still during a save, so it doesn't wait long for another program's.
const longest_wait = 2s

pub fn Storage.save(edit self, path: Path, design: Design) {
  text = pattern_file.write(design)
  @own_contents.push_unique(text)
  io.update(path, wait: longest_wait, f: had => {
    if had is some(bytes) and not @own_contents.any(own => own.bytes == bytes) {
      fail ChangedElsewhere {}
    }

    copy text.bytes
  }) catch e {
    fail Failure {
      message: match e {
        ChangedElsewhere(_) => "another program has changed {path.display()}"
        io.Error(error) => error.unquoted()
      },
    }
  }

  self = Storage { saved: design, own_contents: [text] }
}
