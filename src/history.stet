// The steps that can be undone and redone.
//
// A step holds the opposite of each edit that was made in it. Taking it back makes those, last
// first, and records their opposites in turn, as the step that leads the other way.

import sorted { SortedSet }
import extra/space { Bounds }
import ./boxes { is_valid_box }
import ./roster { Id, Roster }
import ./transform { Transform }
import ./tree { Node, Slot, Tree }

pub type Direction = undo | redo

pub type ValidTransform = Transform where it.is_valid()
pub type ValidBox = Bounds<F64> where is_valid_box(it)

// A tree.Place, by ids.
pub data SavedPlace { parent: Id, previous: Id? }

// All that it takes to bring a node back.
pub data SavedNode { place: SavedPlace, local: ValidTransform, box: ValidBox?, is_hidden: Bool }

// The large parts are boxed, so that the other edits stay small.
pub type Edit =
  | create(Id, Box<SavedNode>)
  | delete(Id)
  | set_local(Id, Box<ValidTransform>)
  | set_box(Id, Box<ValidBox?>)
  | set_hidden(Id, Bool)
  | reparent(Id, SavedPlace)

pub type Step = List<Edit>

// A step only needs a node's first transform and box, so the sets say whose it already has. It
// needs every other edit, since their order decides which nodes a frame lists as shown or hidden.
type OpenStep {
  edits: Step = [],
  moved: SortedSet<u64> = SortedSet.new(),
  resized: SortedSet<u64> = SortedSet.new(),
}

// The next step to undo is the open one, or else the last that's done. The next to redo is the last
// that's undone.
pub type History {
  pub readonly limit: u64,
  done: Deque<Step> = Deque(),
  open: OpenStep? = none,
  undone: List<Step> = [],
  roster: Roster = Roster.new(),
}
  claim @done.size + Int(@open is not none) + @undone.size <= @limit

pub spec fn History.is_open(self) -> Bool { @open is not none }

// True if an edit has joined the open step or else begun one, unless no history is kept.
pub spec fn History.has_recorded_since(self, before: History) -> Bool {
  if before.is_open() { return @is_open() and @has_same_counts(before) }
  @limit == before.limit
    and @is_open() == @is_kept()
    and @count(:undo) == min(before.count(:undo) + 1, @limit)
    and @count(:redo) == 0
}

pub spec fn History.has_same_counts(self, before: History) -> Bool { @has_shifted(before, 0) }

// True if that many steps have gone from those that can be redone to those that can be undone.
pub spec fn History.has_shifted(self, before: History, steps: Int) -> Bool {
  @limit == before.limit
    and @count(:undo) == before.count(:undo) + steps
    and @count(:redo) == before.count(:redo) - steps
}

pub fn History.new(limit: u64) -> History { History { limit } }

// Ask this before recording anything, so that a scene with no history doesn't read old settings.
pub fn History.is_kept(self) -> Bool { @limit > 0 }

pub fn History.count(self, direction: Direction) -> Int {
  match direction {
    :undo => @done.size + Int(@open is not none)
    :redo => @undone.size
  }
}

// How many nodes the next step in that direction creates.
pub fn History.room_needed(self, direction: Direction) -> Int {
  if direction == :redo { return creations(@undone[@undone.size - 1]) }
  if @open is some(step) { creations(step.edits) } else { creations(@done[@done.size - 1]) }
}

fn creations(step: Step) -> Int { step.count(recorded => recorded is :create(_, _)) }

// The handle that the node has, or last had.
pub fn History.node(self, id: Id) -> Node { @roster.node(id) }

// Notes that a node has been brought back, and returns the handle that it last had.
pub fn History.renew(edit self, id: Id, node: Node) -> Node { @roster.renew(id, node) }

// Records that a node and its descendants are new.
pub fn History.record_creation(edit self, top: Node) {
  claim @has_recorded_since(old self)

  @record(:delete(@roster.mention(top)))
}

// Records a node that's about to be deleted. Record a branch in the reverse of an outline's order,
// so that each node comes back after its parent and its previous sibling.
pub fn History.record_deletion(
  edit self,
  tree: Tree,
  slot: Slot,
  local: ValidTransform,
  box: ValidBox?,
  is_hidden: Bool,
) {
  claim @has_recorded_since(old self)

  saved = SavedNode { place: save_place(edit @roster, tree, slot), local, box, is_hidden }
  @record(:create(@roster.mention(tree.handle(slot)), Box.of(saved)))
}

// Records the transform that a node is about to lose. The next three do the same for other
// settings.
pub fn History.record_local(edit self, node: Node, local: Transform) {
  claim @has_recorded_since(old self)

  if @open_step().moved.add(roster.key_of(node)) {
    // allow(slow-guard): it loops over a transform's few numbers, once for each node in a step.
    @record(:set_local(@roster.mention(node), Box.of(local)))
  }
}

pub fn History.record_box(edit self, node: Node, box: Bounds<F64>?) {
  claim @has_recorded_since(old self)

  if @open_step().resized.add(roster.key_of(node)) {
    @record(:set_box(@roster.mention(node), Box.of(box)))
  }
}

pub fn History.record_hidden(edit self, node: Node, is_hidden: Bool) {
  claim @has_recorded_since(old self)

  @record(:set_hidden(@roster.mention(node), is_hidden))
}

pub fn History.record_place(edit self, tree: Tree, node: Node) {
  claim @has_recorded_since(old self)

  place = save_place(edit @roster, tree, node.slot)
  @record(:reparent(@roster.mention(node), place))
}

pub fn History.close_step(edit self) {
  if @open.take() is some(step) { @done.push_back(take step.edits) }
}

// Takes out the next step in that direction, and opens an empty one without discarding any. Make
// the step's edits, and then pass it to `end_replay`.
pub fn History.begin_replay(edit self, direction: Direction) -> Step {
  @close_step()
  step = match direction {
    :undo => @done.pop_back()
    :redo => @undone.pop()
  }

  @open = OpenStep {}
  step else panic("the steps are counted first")
}

// Keeps what has been recorded since `begin_replay`, as the next step in the other direction.
pub fn History.end_replay(edit self, direction: Direction, replayed: Step) {
  opposite = @open.take() else panic("a replay has an open step")
  match direction {
    :undo => @undone.push(take opposite.edits)
    :redo => @done.push_back(take opposite.edits)
  }

  forget(edit @roster, replayed)
}

fn History.record(edit self, take opposite: Edit) { @open_step().edits.push(opposite) }

// Begins a step, if none is open.
fn History.open_step(edit self) -> edit OpenStep {
  require @is_kept()

  if @open is none {
    while @undone.pop() is some(step) { forget(edit @roster, step) }
    if u64(@done.size) == @limit and @done.pop_front() is some(oldest) {
      forget(edit @roster, oldest)
    }

    @open = OpenStep {}
  }

  @open else panic("a step is open")
}

fn save_place(edit roster: Roster, tree: Tree, slot: Slot) -> SavedPlace {
  place = tree.place_of(slot)
  SavedPlace {
    parent: roster.mention(tree.handle(place.parent)),
    previous: place.previous.map(sibling => roster.mention(tree.handle(sibling))),
  }
}

fn release_place(edit roster: Roster, place: SavedPlace) {
  roster.release(place.parent)
  if place.previous is some(sibling) { roster.release(sibling) }
}

fn forget(edit roster: Roster, step: Step) {
  for opposite in step {
    match opposite {
      :create(id, saved) => {
        roster.release(id)
        release_place(edit roster, saved.place)
      }
      :delete(id) | :set_local(id, _) | :set_box(id, _) | :set_hidden(id, _) => roster.release(id)
      :reparent(id, place) => {
        roster.release(id)
        release_place(edit roster, place)
      }
    }
  }
}
