// Each node's own box, and the boxes around its branch, which are only worked out when needed.

part box_proofs

import vectors { Vec3, vec3 }
import extra/space { Affine, Bounds }
import ./placements { Placements, fresh_world_is_true, true_world }
import ./tree { Slot, Tree, Walk, root }
import ./visibility { Visibility }

// The boxes around a node and its descendants, in the world. `shown` leaves out the hidden branches
// below the node. It doesn't depend on the node's own setting, so hiding a branch doesn't make it
// stale.
pub data Extent { all: Bounds<F64>, shown: Bounds<F64> }

const no_extent = Extent { all: Bounds.empty(), shown: Bounds.empty() }

// Which nodes a query is about, and so which of an extent's two boxes it needs.
pub type Counted = all | visible

// A node with no box of its own has the empty one.
pub type Boxes {
  pub readonly own: List<Bounds<F64>>,
  pub readonly extents: List<Extent>,
  // True if `all` is out of date. The node's ancestors then have this flag too.
  pub readonly stale: List<Bool>,
  // True if `shown` is out of date as well. The parent then has it too, unless the node is hidden.
  pub readonly shown_stale: List<Bool>,
  // Scratch space, which is kept so that a query doesn't allocate.
  pub readonly visited: List<Slot> = [],
  pub readonly refresh_count: Int = 0,
}
  claim @extents.size == @own.size and @stale.size == @own.size and @shown_stale.size == @own.size
  claim every slot in 0..@own.size { @stale[slot] or not @shown_stale[slot] }
  claim every box in @own { is_proper(box) }
  claim every extent in @extents { is_proper(extent.all) and is_proper(extent.shown) }

// True if each box that isn't stale follows from the node's own box and its children's extents.
pub spec fn Boxes.is_sound(
  self,
  tree: Tree,
  placements: Placements,
  visibility: Visibility,
) -> Bool {
  @flags_rise(tree, visibility)
    and placements.stale.size == tree.size()
    and every slot in 0..tree.size() {
      if tree.is_live(slot) and not @shown_stale[slot] {
        own = placed(@own[slot], placements.worlds[slot])
        not placements.stale[slot]
          and is_union(tree, visibility.hidden, @extents, slot, own, :visible)
          and (@stale[slot] or is_union(tree, visibility.hidden, @extents, slot, own, :all))
      }
    }
}

// True if `inner` is empty, or lies inside `outer`.
pub spec fn holds(outer: Bounds<F64>, inner: Bounds<F64>) -> Bool {
  opaque
  not is_ordered(inner.low, inner.high)
    or (is_ordered(outer.low, inner.low) and is_ordered(inner.high, outer.high))
}

spec fn is_ordered(a: Vec3<F64>, b: Vec3<F64>) -> Bool { a.x <= b.x and a.y <= b.y and a.z <= b.z }

// The box around a node's own box, as that lies in the world.
pub spec fn placed(box: Bounds<F64>, world: Affine<F64>) -> Bounds<F64> {
  opaque

  claim if is_proper(box) { is_proper(result) and result.is_empty() == box.is_empty() }

  in_world(box, world)
}

pub fn is_valid_box(box: Bounds<F64>) -> Bool { is_finite(box) and not box.is_empty() }

pub fn is_finite(box: Bounds<F64>) -> Bool { box.low.is_finite() and box.high.is_finite() }

// It starts with the root.
pub fn Boxes.new() -> Boxes {
  Boxes { own: [Bounds.empty()], extents: [no_extent], stale: [true], shown_stale: [true] }
}

pub fn Boxes.add(edit self, tree: Tree, slot: Slot, box: Bounds<F64>?) {
  proved require tree.is_live(slot),
    tree.size() == max(@own.size, slot + 1),
    slot <= @own.size,
    tree.parent_of(slot) < @own.size
  proved require every other in 0..@own.size {
    if other != slot and tree.is_live(other) and @stale[other] {
      tree.parent_of(other) < @own.size and @stale[tree.parent_of(other)]
    }
  }

  proved require is_proper(box else Bounds.empty())
  claim tree.rises(@stale, root) and @shown_stale[slot] and @shown_stale[tree.parent_of(slot)]
  claim identical(@own[slot], box else Bounds.empty())
  claim every other in 0..old @own.size {
    other == slot
      or (identical(@own[other], old @own[other])
        and identical(@extents[other], old @extents[other])
        and (@has_same_flags(old self, other)
          or (@is_marked_with_parent(tree, other) and tree.descends(slot, other))))
  }

  claim every other in 0..old @own.size {
    @has_same_flags(old self, other) or other == slot or not old @shown_stale[tree.parent_of(slot)]
  }

  count = Int(slot) + 1
  @own.grow_to(count, Bounds.empty())
  @extents.grow_to(count, no_extent)
  @stale.grow_to(count, true)
  @shown_stale.grow_to(count, true)
  @set_box(tree, slot, box)
}

pub fn Boxes.box(self, slot: Slot) -> Bounds<F64>? {
  if @own[slot].is_empty() { none } else { @own[slot] }
}

pub fn Boxes.set_box(edit self, tree: Tree, slot: Slot, box: Bounds<F64>?) {
  proved require tree.is_live(slot), tree.rises(@stale, slot), is_proper(box else Bounds.empty())

  @own[slot] = box else Bounds.empty()
  @mark_stale(tree, slot)
}

// Marks a node and its ancestors.
pub fn Boxes.mark_stale(edit self, tree: Tree, slot: Slot) {
  proved require tree.is_live(slot), tree.rises(@stale, slot)

  @stale[slot] = true
  @shown_stale[slot] = true
  @mark_ancestors_stale(tree, slot)
}

pub fn Boxes.mark_ancestors_stale(edit self, tree: Tree, slot: Slot) {
  proved require tree.is_live(slot), tree.rises(@stale, slot)
  claim tree.rises(@stale, root) and @shown_stale[tree.parent_of(slot)]
  claim if old @shown_stale[tree.parent_of(slot)] {
    @stale == old @stale and @shown_stale == old @shown_stale
  }

  claim every other in 0..tree.size() {
    @has_same_flags(old self, other)
      or (@is_marked_with_parent(tree, other) and tree.descends(slot, other))
  }

  spec var below: Int = slot
  var at = tree.parent(slot)
  while not @shown_stale[at] {
    invariant tree.descends(slot, below)
      and at == tree.parent_of(below)
      and tree.rises(@stale, below)
    invariant below == slot or @shown_stale[tree.parent_of(slot)]
    invariant every other in 0..tree.size() {
      @has_same_flags(old self, other)
        or (@shown_stale[other]
          and (other == below or @shown_stale[tree.parent_of(other)])
          and tree.descends(slot, other))
    }

    proof tree.parent_is_ancestor(slot, below)
    @stale[at] = true
    @shown_stale[at] = true
    spec below = at
    at = tree.parent(at)
  }
}

// Refreshes the counted nodes of the branch that are stale. It refreshes their world transforms
// too, even where there's no box, so that a node whose world transform is stale has both flags.
//
// It works out both of their boxes, so where nothing is hidden, either query serves the other.
pub fn Boxes.extent(
  edit self,
  tree: Tree,
  edit placements: Placements,
  visibility: Visibility,
  top: Slot,
  counted: Counted,
) -> Extent {
  spec due = (old self).due(visibility, counted)

  proved require tree.is_live(top),
    placements.is_sound(tree),
    visibility.is_sound(tree),
    @is_sound(tree, placements, visibility)
  claim placements.is_sound(tree) and identical(placements.locals, old placements.locals)
  claim @is_sound(tree, placements, visibility) and identical(@own, old @own)
  claim identical(result, @extents[top])
  claim @has_counted_since(old self, counted) and placements.has_counted_since(old placements)
  claim placements.differs_only_in_line(old placements, tree, top)
  claim placements.was_refreshed_from(old placements)
  claim counted == :all or leaves_unseen(placements, old placements, visibility)
  claim @has_refreshed(old self, due, tree, counted, top)

  spec before = self
  @start_extents(tree, edit placements, visibility, top, counted)
  spec started = @extents
  @gather_extents(tree, visibility)
  if counted == :visible { @mark_incomplete(tree) }
  prove @has_refreshed(before, due, tree, counted, top)
  prove @flags_rise(tree, visibility)
  prove every slot in 0..tree.size() {
    if tree.descends(slot, top) and due[slot] {
      @has_both_unions(tree, placements, visibility, slot)
    }
  } by {
    if tree.descends(slot, top) and due[slot] {
      gathering_makes_union(
        tree,
        visibility.hidden,
        started,
        @extents,
        @visited,
        slot,
        placed(@own[slot], placements.worlds[slot]),
      )
    }
  }

  proof @refresh_is_sound(
    Inputs { tree, placements, visibility },
    before,
    old placements,
    counted,
    top,
  )

  @extents[top]
}

// True if the node is counted, and the box that the query needs of it is stale.
fn Boxes.is_due(self, visibility: Visibility, counted: Counted, slot: Slot) -> Bool {
  match counted {
    :all => @stale[slot]
    :visible => @shown_stale[slot] and visibility.is_visible(slot)
  }
}

// Sets each extent that's due in the branch to just the node's own box, and lists those nodes'
// children in `visited`.
fn Boxes.start_extents(
  edit self,
  tree: Tree,
  edit placements: Placements,
  visibility: Visibility,
  top: Slot,
  counted: Counted,
) {
  spec due = (old self).due(visibility, counted)

  proved require tree.is_live(top), placements.is_sound(tree), visibility.is_sound(tree)
  proved require @flags_rise(tree, visibility)
  claim placements.is_sound(tree) and placements.was_refreshed_from(old placements)
  claim @has_counted_since(old self, counted) and placements.has_counted_since(old placements)
  claim placements.differs_only_in_line(old placements, tree, top)
  claim counted == :all or leaves_unseen(placements, old placements, visibility)
  claim @has_started(old self, due, tree, placements, Walk.over(top))
  claim @lists_children(due, tree, Walk.over(top))

  prove tree.rises(due, root)
  @visited.clear()
  var walk = Walk(top)
  while walk.at is some(slot) {
    invariant walk.is_in(tree, top)
    invariant @has_started(old self, due, tree, placements, walk)
    invariant @lists_children(due, tree, walk)
    invariant if walk.at is some(at) { at == top or walk.has_passed(tree, tree.parent_of(at)) }
    invariant every other in 0..tree.size() {
      parent = tree.parent_of(other)
      if walk.awaits(tree, other) and walk.has_passed(tree, parent) { due[parent] }
    }

    if slot != top { @visited.push(slot) }
    if not @is_due(visibility, counted, slot) {
      prove every other in 0..tree.size() { not (tree.descends(other, slot) and due[other]) } by {
        tree.flag_rises(due, other, slot)
      }

      walk.advance(tree, :past_branch)
      continue
    }

    prove every other in 0..tree.size() {
      if tree.descends(slot, other) { tree.are_in_line(other, top) and due[other] }
    } by {
      tree.ancestors_are_in_line(slot, other, top)
    }

    box = in_world(@own[slot], placements.world(tree, slot))
    prove identical(box, placed(@own[slot], placements.worlds[slot]))
    @extents[slot] = Extent { all: box, shown: box }
    @shown_stale[slot] = false
    @stale[slot] = false
    @refresh_count += 1
    walk.advance(tree, :into_branch)
  }
}

// A hidden branch that was left stale spoils `all` for each refreshed node above it.
fn Boxes.mark_incomplete(edit self, tree: Tree) {
  proved require @own.size == tree.size(), lists_parents_first(tree, @visited)
  claim identical(self, Boxes { ..old self, stale: @stale })
  claim @has_passed_up(old @stale, tree, 0)

  for done, slot in reverse @visited {
    // In reverse, a node's children have all had their say before its own flag is read.
    invariant @has_passed_up(old @stale, tree, done)

    if @stale[slot] { @stale[tree.parent(slot)] = true }
  }
}

// Adds the extent of each node in `visited` to its parent's.
fn Boxes.gather_extents(edit self, tree: Tree, visibility: Visibility) {
  proved require @own.size == tree.size(), visibility.hidden.size == tree.size()
  proved require lists_parents_first(tree, @visited)
  claim has_gathered(tree, visibility.hidden, old @extents, @extents, @visited, 0)

  // In reverse, each node's extent is complete before it's added to its parent's.
  for done, slot in reverse @visited {
    // The extents are those of the nodes' own boxes, and of the children that have been done.
    invariant has_gathered(tree, visibility.hidden, old @extents, @extents, @visited, done)

    spec before = @extents
    child = @extents[slot]
    edit parent = @extents[tree.parent(slot)]
    parent = parent.with_child(child, visibility.is_hidden(slot))
    proof gathers_one_more(tree, visibility.hidden, old @extents, before, @extents, @visited, done)
  }
}

fn Extent.with_child(self, child: Extent, is_hidden: Bool) -> Extent {
  claim if is_proper(@all)
      and is_proper(@shown)
      and is_proper(child.all)
      and is_proper(child.shown) {
    is_proper(result.all) and is_proper(result.shown) and is_merged(result, self, child, is_hidden)
  } by {
    union_holds_both(@all, child.all)
    union_holds_both(@shown, child.shown)
  }

  Extent {
    all: @all.union(child.all),
    shown: if is_hidden { @shown } else { @shown.union(child.shown) },
  }
}

// A box that overflows becomes all of space, since a union might silently drop a NaN. It never
// comes out empty, but testing for that too lets the proofs rely on it.
fn in_world(box: Bounds<F64>, world: Affine<F64>) -> Bounds<F64> {
  if box.is_empty() { return box }
  moved = world.transform_bounds(box)
  far = vec3(F64.infinity(), F64.infinity(), F64.infinity())
  if is_valid_box(moved) { moved } else { Bounds { low: -far, high: far } }
}
