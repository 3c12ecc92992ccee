// Which other elements each job still waits for, so that asking whether it's open needs no search.

// No set is empty, so two of these are equal if they block the same jobs in the same way.
pub type Blockers { by_element: Map<Text, Set<Text>> }
  claim every _, others in @by_element { not others.is_empty() }

pub fn Blockers.new() -> Blockers {
  claim every element: Text { not result.is_blocked(element) }

  Blockers { by_element: Map() }
}

pub spec fn Blockers.has(self, element: Str, blocker: Str) -> Bool {
  @by_element.get(element) is some(others) and others.has(blocker)
}

pub fn Blockers.is_blocked(self, element: Str) -> Bool {
  claim result == any blocker: Text { @has(element, blocker) }

  @by_element.has(element)
}

// The element now waits for this blocker too.
pub fn Blockers.add(edit self, element: Str, blocker: Str) {
  claim every a: Text {
    every b: Text {
      @has(a, b) == ((old self).has(a, b) or (a == element and b == blocker))
    }
  }

  @by_element.get_or_insert(element, Set()).add(blocker)
}

// These elements no longer wait for the one that's done.
pub fn Blockers.release(edit self, elements: [Text], done: Str) {
  claim every a: Text {
    every b: Text {
      @has(a, b) == ((old self).has(a, b) and not (elements.has(a) and b == done))
    }
  }

  for element in elements {
    edit others = @by_element.get(element) else continue
    _ = others.swap_remove(done)
    if others.is_empty() { _ = @by_element.swap_remove(element) }
  }
}
