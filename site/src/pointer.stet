// The sentence that's under the pointer, so that the outline can show what it covers.
import ./report { Statement }
import ./subject { Subject }
import ./workspace

var pointed: Statement? = none

// A sentence can leave the report while it's being pointed at, and then it covers nothing.
live subjects: List<Subject> =
  workspace.lines.first_where(line => line.statement == @pointed)?.statement.subjects else []

pub fn point_at(take statement: Statement?) { @pointed = statement }

pub fn covers(half: Subject) -> Bool {
  @subjects.any(subject => subject.includes(workspace.outline, half))
}
