// Checks a change against the schema, and says which stage each element has in each phase of it.

import format
import graph
import json { Json }
import ./stages { Stage }
import ./unknown_fields

// An index, a field, a constraint or anything else that processes have to keep up to date. It
// depends on the elements that it's computed from.
pub data Element { name: Text, depends_on: List<Text> = [] }

// An element with a misnamed field is refused, since it would lose its dependencies.
pub Element is Json {
  fn put_to(self, edit out: json.Out, levels: format.Levels) {
    SentElement { name: @name, depends_on: @depends_on }.put_to(edit out, levels)
  }

  fn get_from<I: format.Reader of json.In>(edit input: I, levels: format.Levels) -> Element? {
    sent = try SentElement.get_from(edit input, levels)
    try unknown_fields.refuse(edit input, sent.others)
    Element { name: sent.name, depends_on: sent.depends_on }
  }
}

data SentElement is Json {
  name: Text,
  depends_on: List<Text> = [],
  others: json.Unknown = json.Unknown.empty(),
}

pub data Change { add: List<Element> = [], drop: List<Text> = [] }

// A change with a misnamed field is refused, since it could drop an element without adding what
// replaces it.
pub Change is Json {
  fn put_to(self, edit out: json.Out, levels: format.Levels) {
    SentChange { add: @add, drop: @drop }.put_to(edit out, levels)
  }

  fn get_from<I: format.Reader of json.In>(edit input: I, levels: format.Levels) -> Change? {
    sent = try SentChange.get_from(edit input, levels)
    try unknown_fields.refuse(edit input, sent.others)
    Change { add: sent.add, drop: sent.drop }
  }
}

data SentChange is Json {
  add: List<Element> = [],
  drop: List<Text> = [],
  others: json.Unknown = json.Unknown.empty(),
}

pub type PlanError =
  | duplicate_element(Text)
  | unknown_element(Text)
  | missing_dependency(Dependency)
  | dependency_cycle(List<Text>)

pub data Dependency { element: Text, needs: Text }

PlanError is Shown {
  fn text(self) -> Text {
    match self {
      :duplicate_element(name) => "there's already an element called {name}"
      :unknown_element(name) => "there's no element called {name} to drop"
      :missing_dependency(it) => "{it.element} depends on {it.needs}, which would be missing"
      :dependency_cycle(names) => "these elements depend on each other: {names.join(", ")}"
    }
  }
}

pub type Role = kept | added | dropped

// Each row is one version, which all the elements of a change share. Dropped elements stay public
// until the added ones have passed validation, so a failure costs no data. Readers then switch from
// the old to the new in a single version.
pub table Phase | added: Stage | dropped: Stage {
  unchanged     | :absent      | :public
  deleting_new  | :delete_only | :public
  writing_new   | :write_only  | :public
  filling_new   | :backfill    | :public
  switched      | :public      | :backfill
  writing_old   | :public      | :write_only
  deleting_old  | :public      | :delete_only
  changed       | :public      | :absent
}

pub fn Phase.stage(self, role: Role) -> Stage {
  match role {
    :kept => :public
    :added => @added
    :dropped => @dropped
  }
}

pub fn Phase.toward(self, goal: Phase) -> Phase {
  claim Int(result) == Int(self) + (Int(goal) - Int(self)).sign()

  Phase.all[Int(self) + (Int(goal) - Int(self)).sign()]
}

pub data Entry { role: Role, depends_on: List<Text> }

// Holds every element that exists before or after a change.
pub type Plan { pub readonly entries: Map<Text, Entry>, dependents: Map<Text, Set<Text>> }
  claim every _, entry in @entries {
    every name in entry.depends_on { supports(@entries, name, entry.role) }
  }
  claim every name, entry in @entries {
    every dependency in entry.depends_on { is_linked(@dependents, dependency, name) }
  }

// A saved plan is checked like a new one. With a cycle or a false dependent, its jobs would wait
// for each other for ever.
pub Plan is Json {
  fn put_to(self, edit out: json.Out, levels: format.Levels) {
    SavedPlan { entries: @entries, dependents: @dependents }.put_to(edit out, levels)
  }

  fn get_from<I: format.Reader of json.In>(edit input: I, levels: format.Levels) -> Plan? {
    SavedPlan { entries, dependents } = try SavedPlan.get_from(edit input, levels)
    plan = Plan.of(entries) catch _ {
      return input.read_or_unfit(none, "must have no missing dependency, and no cycle")
    }

    if plan.dependents != dependents {
      return input.read_or_unfit(none, "must list just the dependents that its entries have")
    }

    plan
  }
}

data SavedPlan is Json { entries: Map<Text, Entry>, dependents: Map<Text, Set<Text>> }

fn is_linked(dependents: Map<Text, Set<Text>>, dependency: Str, dependent: Str) -> Bool {
  dependents.get(dependency) is some(names) and names.has(dependent)
}

// Whether the named element is there for as long as a dependent with this role is.
fn supports(entries: Map<Text, Entry>, name: Str, dependent: Role) -> Bool {
  entries.get(name) is some(entry) and (entry.role == :kept or entry.role == dependent)
}

pub fn Plan.new(schema: [Element], change: Change) -> Plan fails PlanError {
  claim if succeeds {
    every name: Text {
      result.role(name)
        == if declares(change.add, name) {
          some(Role.added)
        } else if change.drop.has(name) {
          some(Role.dropped)
        } else if declares(schema, name) {
          some(Role.kept)
        } else {
          none
        }
    }
  }

  claim if succeeds {
    every name in change.drop { declares(schema, name) }
  }

  claim if succeeds {
    every element in change.add { not declares(schema, element.name) }
  }

  claim if succeeds {
    result.has_dependencies_of(schema) and result.has_dependencies_of(change.add)
  }

  var entries = Map<Text, Entry>()
  declare(edit entries, schema, :kept)
  for at, name in change.drop {
    invariant every other: Text { entries.has(other) == declares(schema, other) }
    invariant every other in change.drop[..at] { entries.has(other) }
    invariant every element in schema {
      entries.get(element.name) is some(entry) and entry.depends_on == element.depends_on
    }

    invariant every other, entry in entries {
      entry.role == if change.drop[..at].has(other) { Role.dropped } else { Role.kept }
    }

    edit entry = entries.get(name) else fail :unknown_element(name)
    entry.role = :dropped
  }

  declare(edit entries, change.add, :added)
  Plan.of(entries)
}

fn Plan.of(take entries: Map<Text, Entry>) -> Plan fails PlanError {
  check_dependencies(entries)
  if dependency_order(entries) is :cycle(names) { fail :dependency_cycle(names) }
  Plan { dependents: find_dependents(entries), entries }
}

fn declare(edit entries: Map<Text, Entry>, elements: [Element], role: Role) fails PlanError {
  claim if succeeds { is_declared(old entries, entries, elements, role) }

  for element in elements {
    if entries.has(element.name) { fail :duplicate_element(element.name) }
    entries[element.name] = Entry { role, depends_on: element.depends_on }
  }
}

pub spec fn declares(elements: [Element], name: Str) -> Bool {
  any element in elements { element.name == name }
}

// The elements are new, have this role and their own dependencies, and are all that has changed.
spec fn is_declared(
  before: Map<Text, Entry>,
  after: Map<Text, Entry>,
  elements: [Element],
  role: Role,
) -> Bool {
  (every element in elements {
    not before.has(element.name)
      and after.get(element.name) is some(entry)
      and entry.role == role
      and entry.depends_on == element.depends_on
  })
    and every name: Text {
      declares(elements, name) or after.get(name) == before.get(name)
    }
}

fn check_dependencies(entries: Map<Text, Entry>) fails PlanError {
  claim if succeeds {
    every _, entry in entries {
      every name in entry.depends_on { supports(entries, name, entry.role) }
    }
  }

  for element, entry in entries {
    if entry.depends_on.first_where(name => not supports(entries, name, entry.role))
        is some(needs) {
      fail :missing_dependency(Dependency { element, needs })
    }
  }
}

fn find_dependents(entries: Map<Text, Entry>) -> Map<Text, Set<Text>> {
  claim every name, entry in entries {
    every dependency in entry.depends_on { is_linked(result, dependency, name) }
  }

  var dependents = Map<Text, Set<Text>>()
  for name, entry in entries {
    for dependency in entry.depends_on { dependents.get_or_insert(dependency, Set()).add(name) }
  }

  dependents
}

pub fn dependency_order(entries: Map<Text, Entry>) -> graph.SortResult<Text> {
  var edges = List<(Text, Text)>()
  for name, entry in entries {
    for dependency in entry.depends_on { edges.push((name, dependency)) }
  }

  graph.dependency_order(entries.keys(), edges)
}

pub fn Plan.stage(self, element: Str, phase: Phase) -> Stage {
  if @entries.get(element) is some(entry) { phase.stage(entry.role) } else { :absent }
}

pub fn Plan.public_elements(self, phase: Phase) -> List<Element> {
  claim every name: Text { declares(result, name) == (@stage(name, phase) == :public) }
  claim @has_dependencies_of(result)

  var elements = List<Element>()
  for name, entry in @entries {
    if phase.stage(entry.role) == :public {
      elements.push(Element { name, depends_on: entry.depends_on })
    }
  }

  elements
}

pub fn Plan.dependencies_of(self, element: Str) -> [Text] {
  if @entries.get(element) is some(entry) { entry.depends_on } else { [] }
}

// Whether the plan holds just the dependencies that each of these elements declares.
pub spec fn Plan.has_dependencies_of(self, elements: [Element]) -> Bool {
  every element in elements {
    @entries.get(element.name) is some(entry) and entry.depends_on == element.depends_on
  }
}

pub fn Plan.dependents_of(self, element: Str) -> List<Text> {
  if @dependents.get(element) is some(names) { names.keys() } else { [] }
}

pub fn Plan.role(self, element: Str) -> Role? { @entries.get(element)?.role }

pub fn Plan.has_any(self, role: Role) -> Bool { @entries.any((_, entry) => entry.role == role) }

pub fn Plan.names(self, role: Role) -> List<Text> {
  @entries.filter_map((name, entry) => if entry.role == role { copy name } else { none })
}

// A change skips the phases in which nothing of its own would move.
pub fn Plan.first_phase(self) -> Phase {
  if @has_any(:added) { :unchanged } else { :filling_new }
}

pub fn Plan.last_phase(self) -> Phase {
  if @has_any(:dropped) { :changed } else if @has_any(:added) { :switched } else { :filling_new }
}

pub fn Plan.is_reversible(self, phase: Phase) -> Bool {
  if @has_any(:added) { not phase.added.is_read } else { phase.dropped.is_written }
}

pub proof fn no_element_is_ahead_of_a_dependency(plan: Plan, phase: Phase) {
  claim every name, entry in plan.entries {
    every dependency in entry.depends_on {
      Int(plan.stage(name, phase)) <= Int(plan.stage(dependency, phase))
    }
  }
}
