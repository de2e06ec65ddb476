// Lasting ids for the nodes that a history mentions.
//
// A node gets a new handle each time that it's brought back. Steps refer to it by its id, so none
// of them has to be rewritten then. An id is dropped along with the last mention of it.

import idmap { IdMap }
import sorted { SortedMap }
import ./tree { Node }

// `node` is the handle that it has, or that it last had if it's deleted.
pub type Member { node: Node, mentions: Int }

pub type Id = idmap.Id<Member>

// A Map would draw random numbers for its hashes, which a scene may only do when it's made.
pub type Roster { members: IdMap<Member>, ids: SortedMap<u64, Id> }

pub fn Roster.new() -> Roster { Roster { members: IdMap.new(), ids: SortedMap.new() } }

pub fn Roster.is_empty(self) -> Bool { @members.size() == 0 and @ids.is_empty() }

// The node's latest handle.
pub fn Roster.node(self, id: Id) -> Node { @member(id).node }

// Returns the node's id, which lasts until each mention has been released.
pub fn Roster.mention(edit self, node: Node) -> Id {
  if @ids.get(key_of(node)) is some(known) {
    @member(known).mentions += 1
    return known
  }

  id = @members.add(Member { node, mentions: 1 })
  _ = @ids.put(key_of(node), id)
  id
}

pub fn Roster.release(edit self, id: Id) {
  @member(id).mentions -= 1
  if @member(id).mentions > 0 { return }

  _ = @ids.remove(key_of(@node(id)))
  _ = @members.remove(id)
}

// Gives the id to a node's new handle, and returns the handle that it last had.
pub fn Roster.renew(edit self, id: Id, node: Node) -> Node {
  last = replace(edit @member(id).node, node)
  _ = @ids.remove(key_of(last))
  _ = @ids.put(key_of(node), id)
  last
}

fn Roster.member(self, id: Id) -> edit Member {
  @members.get(id) else panic("an id lasts as long as it's mentioned")
}

// A number that no other handle of the same scene has.
pub fn key_of(node: Node) -> u64 { (u64(node.slot) << 32) | u64(node.generation) }
