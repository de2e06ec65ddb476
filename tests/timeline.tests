// A slow, plain history for the real one to agree with. It keeps a copy of the whole model from
// before and after each edit.

import /src/tree { Node }
import ./model { Model }

// A step is each state that the model went through, from the first to the last.
pub data Timeline {
  limit: Int = 0,
  done: List<List<Model>> = [],
  undone: List<List<Model>> = [],
  is_open: Bool = false,
}

pub fn Timeline.record(edit self, before: Model, after: Model) {
  if @limit == 0 or before == after { return }
  if not @is_open {
    @undone.clear()
    @done.push([before])
    if @done.size > @limit { _ = @done.remove(0) }
    @is_open = true
  }

  @done[@done.size - 1].push(after)
}

// This and `redo` return the states to go through, beginning with the present one.
pub fn Timeline.undo(edit self) -> List<Model>? {
  step = try @done.pop()
  @is_open = false
  @undone.push(step)
  step.reversed()
}

pub fn Timeline.redo(edit self) -> List<Model>? {
  step = try @undone.pop()
  @done.push(step)
  step
}

pub fn Timeline.renew(edit self, was: Node, now: Node) {
  for edit step in @done { renew_in(edit step, was, now) }
  for edit step in @undone { renew_in(edit step, was, now) }
}

pub fn renew_in(edit states: [Model], was: Node, now: Node) {
  for edit state in states {
    for edit object in state.objects {
      if object.node == was { object.node = now }
      if object.parent == was { object.parent = now }
    }
  }
}
