// The cleanups that the user has marked as unusual. They're kept apart from the samples.
import ./hours { Span }

pub data Mark { disk: Text, span: Span }

pub data Marks { unusual: List<Mark> = [] }

pub fn Marks.of_disk(self, disk: Str) -> List<Span> {
  @unusual.filter(mark => mark.disk == disk).map(mark => mark.span)
}

// A cleanup's span can grow as later samples arrive, so any mark that overlaps it is its mark.
pub fn Marks.set(edit self, mark: Mark, is_unusual: Bool) {
  @unusual.retain(other => other.disk != mark.disk or not other.span.overlaps(mark.span))
  if is_unusual { @unusual.push(mark) }
}

test "a mark comes off even if its cleanup has since grown, and only on its own disk" {
  var marks = Marks {}
  for disk in ["a", "b", "a"] {
    marks.set(Mark { disk, span: Span { from: 1, to: 2 } }, true)
  }

  expect marks.unusual.size == 2
  marks.set(Mark { disk: "a", span: Span { from: 1, to: 3 } }, false)
  expect marks.of_disk("a").is_empty() and marks.of_disk("b").size == 1
}
