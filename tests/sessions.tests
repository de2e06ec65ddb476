// Runs random editing sessions on a scene and on the model, and compares them after every call.

import random { Rng }
import extra/space { Bounds }
import /scene { Problem, Scene }
import /src/history { Direction }
import /src/journal { Change }
import /src/samples { bits, gap, random_transform, random_vector }
import /src/transform { Transform }
import /src/tree { Node }
import ./model { Model, Object }
import ./refusals { expect_refused }
import ./timeline { Timeline, renew_in }

type Action =
  | create
  | clone
  | delete
  | move
  | flatten
  | reparent
  | reparent_in_place
  | ungroup
  | hide
  | resize
  | query
  | end_frame

const most_nodes = 12

type Session {
  scene: Scene,
  model: Model,
  rng: Rng,
  // Every handle that the scene has given out, including those of deleted nodes.
  handles: List<Node>,
  frame_start: Model = Model { objects: [] },
  changes: Set<Change> = Set(),
  timeline: Timeline = Timeline {},
}

fn Session.new(seed: u64) -> Session {
  var scene = Scene.new()
  _ = scene.end_frame()
  model = Model { objects: [Object { node: scene.root(), parent: none, local: Transform {} }] }
  Session { handles: [scene.root()], scene, model, rng: random.new(seed), frame_start: model }
}

fn Session.pick(edit self) -> Node {
  nodes = if @rng.chance(0.1) { @handles } else { @model.objects.map(object => object.node) }
  nodes[@rng.below(nodes.size)]
}

// Takes one random action.
fn Session.step(edit self) {
  var action = Action.all[@rng.below(Action.all.size)]
  if action is :delete | :ungroup and @model.objects.size < most_nodes / 2 { action = :create }
  if action is :create | :clone and @model.objects.size >= most_nodes { action = :delete }
  (node, parent) = (@pick(), @pick())
  before = copy @model
  if @refusal(action, node, parent) is some(expected) {
    expect @act(action, node, parent) fails expected
  } else {
    @act(action, node, parent)
  }

  for object in @model.objects { @changes.add(@model.change_since(before, object.node)) }
  @timeline.record(before, @model)
}

// Takes one random action, which may be about the history.
fn Session.step_with_history(edit self) {
  match @rng.below(100) {
    0 => @set_history_limit(@rng.below(6))
    1..=12 => {
      @scene.close_step()
      @timeline.is_open = false
    }
    13..=26 => {
      for _ in 0..@rng.below(5) { @replay(:undo) }
      for _ in 0..@rng.below(5) { @replay(:redo) }
    }
    else => @step()
  }
}

fn Session.set_history_limit(edit self, limit: Int) {
  @scene.set_history_limit(u64(limit))
  @timeline = Timeline { limit }
}

// Undoes or redoes a step, and returns the states that the model went through.
fn Session.replay(edit self, direction: Direction) -> ignorable List<Model> {
  var states = (if direction == :undo { @timeline.undo() } else { @timeline.redo() }) else {
    match direction {
      :undo => expect @scene.undo() fails :nothing_to_undo
      :redo => expect @scene.redo() fails :nothing_to_redo
    }

    return []
  }

  spent = @scene.refreshes()
  revivals = if direction == :undo { @scene.undo() } else { @scene.redo() }
  expect @scene.refreshes() == spent

  nodes = states[states.size - 1].objects.map(object => object.node)
  missing = nodes.filter(node => not @model.has(node))
  expect revivals.size == missing.size
  expect Set.of(revivals.map(revival => revival.was)) == Set.of(missing)
  for revival in revivals {
    expect not @handles.has(revival.now)
    @handles.push(revival.now)
    @timeline.renew(revival.was, revival.now)
    renew_in(edit states, revival.was, revival.now)
  }

  for state in states[1..] {
    for object in state.objects { @changes.add(state.change_since(@model, object.node)) }
    @model = state
  }

  states
}

fn Session.refusal(self, action: Action, node: Node, parent: Node) -> Problem? {
  if action == :end_frame { return none }
  if not @model.has(node) { return :no_such_node }
  old_parent = @model.object(node).parent
  if action is :clone | :delete | :ungroup and old_parent is none { return :is_root }
  if action == :ungroup and old_parent is some(above) and @model.is_flat(above) {
    return if @model.children(node).is_empty() { none } else { :not_invertible }
  }

  if action is not :reparent | :reparent_in_place { return none }
  if not @model.has(parent) { return :no_such_node }
  if @model.branch(node).has(parent) { return :cycle }
  if action == :reparent_in_place and @model.is_flat(parent) { :not_invertible } else { none }
}

// The scene goes first, so a call that it refuses leaves the model alone.
fn Session.act(edit self, action: Action, node: Node, parent: Node) fails Problem {
  match action {
    :create => {
      local = random_transform(edit @rng)
      @adopt(Object { node: @scene.create(node, local), parent: node, local })
    }
    :clone => {
      clones = @scene.branch(@scene.clone(node))
      originals = @model.branch(node)
      expect clones.size == originals.size
      for at, original in originals {
        object = copy @model.object(original)
        inner_parent = originals.find_where(each => object.parent == each).map(i => clones[i])
        @adopt(Object { ..object, node: clones[at], parent: inner_parent else object.parent })
      }
    }
    :delete => {
      @scene.delete(node)
      doomed = @model.branch(node)
      @model.objects.retain(object => not doomed.has(object.node))
    }
    :move | :flatten => {
      var local = random_transform(edit @rng)
      if action == :flatten and @rng.chance(0.3) { local.scale.y = 0.0 }
      @scene.set_local(node, local)
      @model.object(node).local = local
    }
    :reparent => {
      @scene.reparent(node, parent)
      @model.attach(node, parent)
    }
    :reparent_in_place => {
      @scene.reparent_in_place(node, parent)
      world = @model.world(node)
      if @model.object(node).parent != parent { @model.object(node).local = @scene.local(node) }
      @model.attach(node, parent)
      expect gap(@model.world(node), world) < 1e-7
    }
    :ungroup => {
      @scene.ungroup(node)
      before = copy @model
      @model.ungroup(node)
      for child in before.children(node) {
        @model.object(child).local = @scene.local(child)
        expect gap(@model.world(child), before.world(child)) < 1e-7
      }

      root = @scene.root()
      expect @scene.branch(root) == before.branch(root).filter(each => each != node)
    }
    :hide => {
      is_hidden = @rng.chance(0.4)
      @scene.set_hidden(node, is_hidden)
      @model.object(node).is_hidden = is_hidden
    }
    :resize => {
      corners = [random_vector(edit @rng), random_vector(edit @rng)]
      box = if @rng.chance(0.8) { some(Bounds.from_points(corners)) } else { none }
      @scene.set_box(node, box)
      @model.object(node).box = box
    }
    :query => match @rng.below(3) {
      0 => _ = @scene.world(node)
      1 => _ = @scene.bounds(node)
      else => _ = @scene.visible_bounds(node)
    }
    :end_frame => @end_frame()
  }
}

fn Session.adopt(edit self, object: Object) {
  expect not @handles.has(object.node)
  @handles.push(object.node)
  @model.objects.push(object)
}

fn Session.end_frame(edit self) {
  frame = @scene.end_frame()
  deleted = @frame_start.objects.map(object => object.node).filter(node => not @model.has(node))
  expect frame.deleted.size == deleted.size and Set.of(frame.deleted) == Set.of(deleted)

  changed = @model.objects.filter_map(object => summed(object.node, @changes))
  expect frame.changed.size == changed.size and Set.of(frame.changed) == Set.of(changed)
  @frame_start = @model
  @changes = Set()
}

// Combines what happened to a node in each step, or returns none if nothing did.
fn summed(node: Node, changes: Set<Change>) -> Change? {
  own = changes.filter(change => change.node == node)
  total = Change {
    node,
    created: own.any(change => change.created),
    moved: own.any(change => change.moved),
    reparented: own.any(change => change.reparented),
    shown_or_hidden: own.any(change => change.shown_or_hidden),
    resized: own.any(change => change.resized),
  }

  if total == (Change { node }) { none } else { total }
}

fn expect_same_box(found: Bounds<F64>?, wanted: Bounds<F64>?) {
  expect (found is none) == (wanted is none)
  if found is some(a) and wanted is some(b) {
    expect (a.low - b.low).length() + (a.high - b.high).length()
      <= 1e-12 * (b.low.length() + b.high.length())
  }
}

// This asks copies of the scene, so that the session's own caches stay as stale as they were. One
// query may refresh what another needs, so the copies are asked in opposite orders.
fn Session.expect_same_answers(self) {
  var scene = copy @scene, reversed = copy @scene
  expect scene.undo_count() == @timeline.done.size and scene.redo_count() == @timeline.undone.size
  for node in @handles { expect scene.has(node) == @model.has(node) }
  for object in @model.objects {
    node = object.node
    branch = @model.branch(node)
    expect scene.parent(node) == object.parent and scene.children(node) == @model.children(node)
    expect scene.branch(node) == branch
    expect bits(scene.local(node)) == bits(object.local) and scene.box(node) == object.box
    expect scene.is_hidden(node) == object.is_hidden
    expect scene.is_visible(node) == @model.is_visible(node)
    expect scene.world(node) == @model.world(node)
    expect_same_box(scene.bounds(node), @model.bounds(branch))
    visible = branch.filter(each => @model.is_visible(each))
    expect_same_box(scene.visible_bounds(node), @model.bounds(visible))

    expect reversed.visible_bounds(node) == scene.visible_bounds(node)
    expect reversed.bounds(node) == scene.bounds(node)
    expect reversed.world(node) == scene.world(node)
  }
}

test "a scene agrees with the model" (seed: u64) {
  set_time_limit(120s)
  var session = Session(seed)
  for _ in 0..100 {
    session.step()
    session.expect_same_answers()
  }

  session.end_frame()
}

test "a scene with a history agrees with the model" (seed: u64) {
  set_time_limit(120s)
  var session = Session(seed)
  for _ in 0..20 { session.step() }
  session.set_history_limit(6)
  for _ in 0..150 {
    session.step_with_history()
    session.expect_same_answers()
  }

  session.end_frame()
}

test "undo and redo list just what the step changed, and cost no refresh outside it" (seed: u64) {
  set_time_limit(120s)
  var session = Session(seed)
  root = session.scene.root()
  session.set_history_limit(1)
  for _ in 0..20 {
    for _ in 0..session.rng.below(20) { session.step() }
    for direction in Direction.all {
      _ = session.scene.bounds(root)
      session.end_frame()
      spent = session.scene.refreshes()
      states = session.replay(direction)
      session.end_frame()
      _ = session.scene.bounds(root)

      var moved = Set<Node>(), affected = Set<Node>()
      for at in 1..states.size {
        (before, after) = (states[at - 1], states[at])
        for node in after.branch(root).filter(each => session.model.has(each)) {
          if after.change_since(before, node).moved { moved.add(node) }
          if moved.has(node) or contents(before, node) != contents(after, node) {
            affected.add(node)
          }
        }
      }

      expect session.scene.refreshes().worlds - spent.worlds == moved.size
      expect session.scene.refreshes().bounds - spent.bounds <= affected.size
    }
  }
}

// A twin makes the same calls, so its handles are as like the scene's own as they can be.
test "a handle works only in the scene that made it" (seed: u64, is_twin: Bool) {
  set_time_limit(120s)
  var session = Session(seed), other = Session(if is_twin { seed } else { ~seed })
  for _ in 0..50 {
    session.step()
    other.step()
    own = session.model.objects[session.model.objects.size - 1].node
    for node in other.handles { expect_refused(edit session.scene, node, own) }
  }

  session.expect_same_answers()
  session.end_frame()
}

// The model covers the other answers, but has no say in slots, costs or the order of a frame.
test "twin scenes differ only in the id that their handles carry" (seed: u64) {
  set_time_limit(120s)
  var first = Session(seed), second = Session(seed)
  for _ in 0..50 {
    first.step()
    second.step()
  }

  expect first.handles.map(without_id) == second.handles.map(without_id)
  expect first.scene.refreshes() == second.scene.refreshes()
  (a, b) = (first.scene.end_frame(), second.scene.end_frame())
  expect a.deleted.map(without_id) == b.deleted.map(without_id)
  expect a.changed.map(change => Change { ..change, node: without_id(change.node) })
    == b.changed.map(change => Change { ..change, node: without_id(change.node) })
}

fn without_id(node: Node) -> Node { Node { ..node, scene_id: 0 } }

test "a call only costs a refresh of what it moved, and of the bounds around what it changed" (
  seed: u64,
) {
  set_time_limit(120s)
  var session = Session(seed)
  root = session.scene.root()
  _ = session.scene.bounds(root)
  for _ in 0..100 {
    (before, spent) = (copy session.model, session.scene.refreshes())
    session.step()
    _ = session.scene.bounds(root)

    after = session.model
    nodes = after.objects.map(object => object.node)
    moved = nodes.filter(node => after.change_since(before, node).moved)
    affected =
      nodes.count(node => moved.has(node) or contents(before, node) != contents(after, node))
    expect session.scene.refreshes().worlds - spent.worlds == moved.size
    expect session.scene.refreshes().bounds - spent.bounds <= affected
  }
}

// What it would cost to bring the node's branch up to date, as world transforms and bounds. The
// visible nodes' world transforms are left out.
fn Session.work_left(self, node: Node) -> (Int, Int) {
  var scene = copy @scene
  for object in @model.objects {
    if @model.is_visible(object.node) { _ = scene.world(object.node) }
  }

  spent = scene.refreshes()
  _ = scene.bounds(node)
  (scene.refreshes().worlds - spent.worlds, scene.refreshes().bounds - spent.bounds)
}

test "asking what can be seen refreshes nothing that can't be seen, and nothing twice" (seed: u64) {
  set_time_limit(120s)
  var session = Session(seed)
  for _ in 0..30 {
    for _ in 0..3 { session.step() }

    nodes = session.model.objects.map(object => object.node)
    unseen = nodes.filter(node => not session.model.is_visible(node))
    before = unseen.map(node => session.work_left(node))
    top = nodes[session.rng.below(nodes.size)]
    _ = session.scene.visible_bounds(top)
    expect unseen.map(node => session.work_left(node)) == before

    spent = session.scene.refreshes()
    for node in session.model.branch(top) { _ = session.scene.visible_bounds(node) }
    expect session.scene.refreshes() == spent
  }
}

test "where nothing is hidden, either bounds query leaves the other nothing to do" (seed: u64) {
  set_time_limit(120s)
  var session = Session(seed)
  for _ in 0..50 {
    session.step()
    var scene = copy session.scene
    root = scene.root()
    for node in scene.branch(root) { scene.set_hidden(node, false) }

    _ = if session.rng.chance(0.5) { scene.bounds(root) } else { scene.visible_bounds(root) }
    spent = scene.refreshes()
    _ = (scene.bounds(root), scene.visible_bounds(root))
    expect scene.refreshes() == spent
  }
}

fn contents(model: Model, top: Node) -> List<Object> {
  model.branch(top).map(node => model.object(node))
}
