// Helpers that copy any JSON value, so that it says something else or only looks different.

import json { Tree }

// Returns each copy in which one part, at any depth, is lost, renamed, repeated, moved or changed.
pub fn altered(tree: Tree) -> List<Tree> {
  copies: List<Tree> = match tree {
    :null | :bool(_) => [json.from_int(0)]
    :number(number) => {
      n = number.int() else panic("a save has only whole numbers")
      [n ^ 1, n ^ 2, n / 10].map(other => json.from_int(other)) + [json.from_text("{n}")]
    }
    :text(text) => ["", "dA==", "{text}x", "added", "kept"].map(other => json.from_text(other))
    :list(items) => altered_lists(items).map(other => Tree.list(other))
    :object(_) => altered_objects(members_of(tree)).map(other => object_of(other))
  }

  (copies + [Tree.null]).filter(other => other != tree)
}

fn altered_lists(items: [Tree]) -> List<List<Tree>> {
  var lists: List<List<Tree>> = [[], items.reversed()]
  for at, item in items {
    lists.push(items[..at] + items[at + 1..])
    lists.push(items[..at + 1] + items[at..])
    for other in altered(item) { lists.push(items[..at] + [other] + items[at + 1..]) }
  }

  lists
}

fn altered_objects(members: [(Text, Tree)]) -> List<List<(Text, Tree)>> {
  var objects: List<List<(Text, Tree)>> = [[]]
  for at, (name, value) in members {
    others = members[..at] + members[at + 1..]
    objects.push(others)
    objects.push(others + [("{name}x", value)])
    for other in altered(value) { objects.push(others + [(name, other)]) }

    // Two fields may trade their values, as `current` and `behind` do when a process moves.
    for earlier in 0..at {
      if by_name(members[earlier].1) == by_name(value) { continue }
      var traded = copy members
      traded[at].1 = members[earlier].1
      traded[earlier].1 = value
      objects.push(traded)
    }
  }

  objects
}

// Returns a copy in which `arrange` has put the fields of each object in another order.
pub fn rearranged(tree: Tree, arrange: fn(edit List<(Text, Tree)>)) -> Tree {
  match tree {
    :list(items) => :list(items.map(item => rearranged(item, arrange)))
    :object(_) => {
      var members = members_of(tree).map(((name, value)) => (name, rearranged(value, arrange)))
      arrange(edit members)
      object_of(members)
    }
    else => tree
  }
}

pub fn by_name(tree: Tree) -> Tree {
  rearranged(tree, members => members.sort_by(member => member.0[..]))
}

// Returns the value itself, and each one inside it.
pub fn parts_of(tree: Tree) -> List<Tree> {
  inside = if tree is :list(items) { items } else { members_of(tree).map(member => member.1) }
  [tree] + inside.flat_map(part => parts_of(part))
}

fn members_of(tree: Tree) -> List<(Text, Tree)> {
  :object(fields) = tree else return []
  List.filled_by(fields.names.size, at => (fields.names[at], fields.values[at]))
}

fn object_of(members: [(Text, Tree)]) -> Tree {
  json.from_members(members.map(member => (member.0[..], member.1)))
}

pub fn tree_of<T: json.Json>(value: T) -> Tree { json.decode<Tree>(json.encode(value)) }
