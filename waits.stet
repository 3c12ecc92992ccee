// Which other elements each job still waits for, so that asking whether it's open needs no search.

// No set is empty, so two of these are equal if they have the same waits.
pub type Waits { awaited: Map<Text, Set<Text>> }
  claim every _, others in @awaited { not others.is_empty() }

pub fn Waits.new() -> Waits {
  claim every element: Text { not result.is_waiting(element) }

  Waits { awaited: Map() }
}

pub spec fn Waits.has(self, element: Str, other: Str) -> Bool {
  @awaited.get(element) is some(others) and others.has(other)
}

pub fn Waits.is_waiting(self, element: Str) -> Bool {
  claim result == any other: Text { @has(element, other) }

  @awaited.has(element)
}

// Each of these elements now waits for each of the others.
pub fn Waits.add(edit self, elements: [Text], others: [Text]) {
  claim every a: Text {
    every b: Text {
      @has(a, b) == ((old self).has(a, b) or (elements.has(a) and others.has(b)))
    }
  }

  for element in elements { @add_to(element, others) }
}

fn Waits.add_to(edit self, element: Str, others: [Text]) {
  claim every a: Text {
    every b: Text {
      @has(a, b) == ((old self).has(a, b) or (a == element and others.has(b)))
    }
  }

  for other in others { @awaited.get_or_insert(element, Set()).add(other) }
}

// These elements no longer wait for the one that's done.
pub fn Waits.release(edit self, elements: [Text], done: Str) {
  claim every a: Text {
    every b: Text {
      @has(a, b) == ((old self).has(a, b) and not (elements.has(a) and b == done))
    }
  }

  for element in elements {
    edit others = @awaited.get(element) else continue
    _ = others.swap_remove(done)
    if others.is_empty() { _ = @awaited.swap_remove(element) }
  }
}
