// Keeps the marks in a file of their own, which several monitors may share.
import io
import json { Json }
import ./hours { Span }
import ./marks { Mark, Marks }

data SavedMark { disk: Text, from: Moment, to: Moment }
data Saved { unusual_cleanups: List<SavedMark> = [] }

Saved is Json { is_saved = true }

pub data Unreadable { problem: json.Error }

pub Unreadable is Shown {
  fn text(self) -> LogLine { "marks.json isn't a list of marks: {@problem}" }
}

// The screen waits while another monitor saves, so it doesn't wait long.
const max_wait = 2s

pub fn load(path: Path) -> Marks {
  decode(io.read(path) catch io.Error { reason: :missing, .. } { return Marks {} })
}

// Makes the change to what the file holds now, and returns all of the marks. A file that can't be
// understood is left as it is.
pub fn set(path: Path, mark: Mark, is_unusual: Bool) -> Marks {
  var marks = Marks {}
  io.update(path, wait: max_wait, contents => {
    marks = if contents is some(saved) { decode(saved) } else { Marks {} }
    marks.set(mark, is_unusual)
    encode(marks)
  })

  marks
}

fn decode(contents: [u8]) -> Marks {
  file = json.decode_saved<Saved>(contents) catch problem { fail Unreadable { problem } }
  unusual = file.unusual_cleanups.map(saved => {
    span = Span { from: hours.containing(saved.from), to: hours.containing(saved.to) }
    Mark { disk: saved.disk, span }
  })

  Marks { unusual }
}

fn encode(marks: Marks) -> List<u8> {
  unusual_cleanups = marks.unusual.map(mark => {
    SavedMark { disk: mark.disk, from: hours.start(mark.span.from), to: hours.start(mark.span.to) }
  })

  concat([json.encode(Saved { unusual_cleanups }), "\n"])
}
