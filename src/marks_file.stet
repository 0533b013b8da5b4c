// Keeps the marks in a file of their own, which several monitors may share.
import io
import json { Json }
import ./hours { Span }
import ./jumps { Change }
import ./marks { Mark, Marking, Marks, PlannedMark }
import ./sample { ByteCount }
import ./surge/plans { Plan }

data SavedMark { disk: Text, from: Moment, to: Moment }

data SavedPlan {
  disk: Text,
  from: Moment,
  to: Moment,
  usual_gain: Change,
  pace: ByteCount,
  floor: ByteCount,
}

// If no surge is planned they're left out, so that an older monitor can still share the file.
data Saved { unusual_cleanups: List<SavedMark> = [], planned_surges: List<SavedPlan>? = none }

Saved is Json { is_saved = true }

pub data Unreadable { problem: json.Error }

pub Unreadable is Shown {
  fn text(self) -> LogLine { "marks.json isn't a list of marks: {@problem}" }
}

// The screen waits while another monitor saves, so it doesn't wait long.
const max_wait = 2s

pub fn load(path: Path) -> Marks {
  decode(io.read(path) catch io.Error { reason: :missing, .. } { return Marks {} })
}

// Makes the change to what the file holds now, and returns all of the marks. A file that can't be
// understood is left as it is.
pub fn set(path: Path, marking: Marking) -> Marks {
  var marks = Marks {}
  io.update(path, wait: max_wait, contents => {
    marks = if contents is some(saved) { decode(saved) } else { Marks {} }
    marks.apply(marking)
    encode(marks)
  })

  marks
}

fn decode(contents: [u8]) -> Marks {
  file = json.decode_saved<Saved>(contents) catch problem { fail Unreadable { problem } }
  unusual = file.unusual_cleanups.map(saved => {
    span = Span { from: hours.containing(saved.from), to: hours.containing(saved.to) }
    Mark { disk: saved.disk, span }
  })

  planned = (file.planned_surges else []).map(saved => {
    span = Span { from: hours.containing(saved.from), to: hours.containing(saved.to) }
    plan = Plan { span, usual_gain: saved.usual_gain, pace: saved.pace, floor: saved.floor }
    PlannedMark { disk: saved.disk, plan }
  })

  Marks { unusual, planned }
}

fn encode(marks: Marks) -> List<u8> {
  unusual_cleanups = marks.unusual.map(mark => {
    SavedMark { disk: mark.disk, from: hours.start(mark.span.from), to: hours.start(mark.span.to) }
  })

  planned = marks.planned.map(mark => {
    Plan { span, usual_gain, pace, floor } = mark.plan
    (from, to) = (hours.start(span.from), hours.start(span.to))
    SavedPlan { disk: mark.disk, from, to, usual_gain, pace, floor }
  })

  planned_surges = if planned.is_empty() { none } else { some(planned) }
  concat([json.encode(Saved { unusual_cleanups, planned_surges }), "\n"])
}
