// The cleanups that the user has marked as unusual, and the surges that they've marked as planned.
// They're kept apart from the samples.
import ./hours { Span }
import ./surge/plans { Plan }

pub data Mark { disk: Text, span: Span }

pub data PlannedMark { disk: Text, plan: Plan }

pub data Marks { unusual: List<Mark> = [], planned: List<PlannedMark> = [] }

// Puts a mark on, or takes it off.
pub type Marking = unusual(Mark, is_on: Bool) | planned(PlannedMark, is_on: Bool)

pub fn Marks.cleanups_of(self, disk: Str) -> List<Span> {
  @unusual.filter(mark => mark.disk == disk).map(mark => mark.span)
}

pub fn Marks.plans_of(self, disk: Str) -> List<Plan> {
  @planned.filter(mark => mark.disk == disk).map(mark => mark.plan)
}

pub fn Marks.apply(edit self, marking: Marking) {
  match marking {
    :unusual(mark, is_on) => @set(mark, is_on)
    :planned(mark, is_on) => @set_planned(mark, is_on)
  }
}

// A cleanup's span can grow as later samples arrive, so any mark that overlaps it is its mark.
fn Marks.set(edit self, mark: Mark, is_unusual: Bool) {
  @unusual.retain(other => other.disk != mark.disk or not other.span.overlaps(mark.span))
  if is_unusual { @unusual.push(mark) }
}

// So can a surge's.
fn Marks.set_planned(edit self, mark: PlannedMark, is_planned: Bool) {
  @planned.retain(other => other.disk != mark.disk or not other.plan.span.overlaps(mark.plan.span))
  if is_planned { @planned.push(mark) }
}

test "a mark comes off even if its cleanup has since grown, and only on its own disk" {
  var marks = Marks {}
  for disk in ["a", "b", "a"] {
    marks.set(Mark { disk, span: Span { from: 1, to: 2 } }, true)
  }

  expect marks.unusual.size == 2
  marks.set(Mark { disk: "a", span: Span { from: 1, to: 3 } }, false)
  expect marks.cleanups_of("a").is_empty() and marks.cleanups_of("b").size == 1
}
