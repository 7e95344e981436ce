import random

fn Shape.describe(self, position: Size) -> Text {
  match @pieces[position] {
    :nothing => "nothing"
    :task(task) => "{task}"
    :chain(a, b) => "({@describe(a)} then {@describe(b)})"
    :branches(a, b) => "({@describe(a)} and {@describe(b)})"
    :tangle(group) => "tangle({group.members.map(member => @describe(member)).join(", ")})"
  }
}

fn described(after: Links) -> Text {
  shape = Shape.of(after)
  shape.describe(shape.root)
}

expect described([]) == "nothing"
expect described([[]]) == "0"
expect described([[], [0], [0], [1, 2]]) == "((0 then (1 and 2)) then 3)"
expect described([[], [], [0, 1], [0, 1]]) == "((0 and 1) then (2 and 3))"

// The smallest tangle is shaped like an N.
expect described([[], [], [0, 1], [1]]) == "tangle(0, 1, 2, 3)"

test "a chain and a branch inside a tangle are collapsed" {
  expect described([[], [0], [], [1, 2], [2], [2]]) == "tangle((0 then 1), 2, 3, (4 and 5))"
}

test "tangles in turn or side by side are kept apart" {
  expect described([[], [], [0, 1], [1], [2, 3], [2, 3], [4, 5], [5]])
    == "(tangle(0, 1, 2, 3) then tangle(4, 5, 6, 7))"
  expect described([[], [], [0, 1], [1], [], [], [4, 5], [5]])
    == "(tangle(0, 1, 2, 3) and tangle(4, 5, 6, 7))"
}

// Notes in `ancestors` what the piece says that its tasks wait for, and returns those tasks.
fn Shape.read_back(self, position: Size, edit ancestors: List<Set<Size>>) -> List<Size> {
  group = match @pieces[position] {
    :nothing => return []
    :task(task) => return [task]
    :chain(a, b) => Group { members: [a, b], after: [[], [0]] }
    :branches(a, b) => Group { members: [a, b], after: [[], []] }
    :tangle(inner) => inner
  }

  var tasks = List<List<Size>>()
  for member in group.members { tasks.push(@read_back(member, edit ancestors)) }
  for node, earlier in ancestors_in(group.after) {
    for other in earlier {
      for task in tasks[node] { ancestors[task].extend(tasks[other]) }
    }
  }

  tasks.flat_map(some_tasks => some_tasks)
}

fn ancestors_in(after: Links) -> List<Set<Size>> {
  var ancestors = List<Set<Size>>()
  for needs in after {
    var found = Set.of(needs)
    for need in needs { found.add_all(ancestors[need]) }
    ancestors.push(found)
  }

  ancestors
}

test "a shape has every task once, and says exactly which waits for which" (seed: u32) {
  var rng = random.new(seed), after = Links()
  reach = rng.between(2, 6)
  for node in 0..rng.between(1, 25) {
    var needs = List<Size>()
    for need in max(0, node - reach)..node {
      if rng.chance(0.6) { needs.push(need) }
    }

    after.push(needs)
  }

  shape = Shape.of(links.essential(after))
  var ancestors = List.filled(after.size, Set<Size>())
  expect shape.read_back(shape.root, edit ancestors).sorted()
    == List.filled_by(after.size, task => Size(task))
  expect ancestors == ancestors_in(after)
}
