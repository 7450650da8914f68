// Why the layout limits a tree's rows. A path has at most two steps for each type, so it can be
// read as a number with a limited count of digits, and each row has a different one.
part of tree

spec fn are_paths(rows: [Row], paths: [List<Step>]) -> Bool {
  rows.size == paths.size and paths.size > 0 and paths[0].size == 0 and every id in 1..rows.size {
    rows[id].parent < id and paths[id] == paths[rows[id].parent] + [rows[id].step]
  }
}

// The table that has this field, or this shared value's type, or else -1.
spec fn type_of(layout: Layout, step: Step) -> Int {
  match step {
    :field(field) => if layout.fields.get(field) is some(found) { found.table } else { -1 }
    :shared(:value(type_id), _) => type_id
    :shared(_, _) | :message => -1
  }
}

spec fn group_of(layout: Layout, step: Step) -> Int? {
  layout.recursion_groups.get(type_of(layout, step))
}

// Whether a group has at most two steps in a path: a shared value, and the step right after it.
spec fn is_folded(layout: Layout, path: [Step]) -> Bool {
  (every step in path { is_known(layout, step) }) and every j in 0..path.size {
    every i in 0..j {
      if group_of(layout, path[i]) == group_of(layout, path[j]) {
        j == i + 1 and path[i] is not :field(_)
      }
    }
  }
}

// How many of a path's steps stay before a new one, if none before `start` is in its group. The new
// step goes beside the first field of its group, or under the first shared value.
spec fn kept_steps(layout: Layout, path: [Step], step: Step, start: Int) -> Int {
  decreases path.size - start
  claim 0 <= result <= path.size

  if not 0 <= start < path.size { return path.size }
  if group_of(layout, path[start]) != group_of(layout, step) {
    return kept_steps(layout, path, step, start + 1)
  }

  if path[start] is :field(_) { start } else { start + 1 }
}

spec fn leads_to(layout: Layout, paths: [List<Step>], from: Int, step: Step, row: Int) -> Bool {
  0 <= from < paths.size
    and 0 <= row < paths.size
    and is_known(layout, step)
    and paths[row] == paths[from][..kept_steps(layout, paths[from], step, 0)] + [step]
}

spec fn only_adds_rows(before: Tree, after: Tree) -> Bool {
  before.rows.is_prefix_of(after.rows)
    and before.paths.is_prefix_of(after.paths)
    and identical(before.layout, after.layout)
    and before.input_size == after.input_size
    and before.unreachable == after.unreachable
}

proof fn keeps_other_groups(layout: Layout, path: [Step], step: Step, start: Int) {
  require 0 <= start <= path.size
  claim every at in start..kept_steps(layout, path, step, start) {
    if group_of(layout, path[at]) == group_of(layout, step) {
      at + 1 == kept_steps(layout, path, step, start) and path[at] is not :field(_)
    }
  }

  decreases path.size - start

  if start < path.size { keeps_other_groups(layout, path, step, start + 1) }
}

// A path that has been folded for a step takes that step with no more folding.
proof fn folds_once(layout: Layout, path: [Step], step: Step) {
  require is_folded(layout, path), is_known(layout, step)

  spec kept = path[..kept_steps(layout, path, step, 0)]
  claim is_folded(layout, kept + [step]) and kept_steps(layout, kept, step, 0) == kept.size

  keeps_other_groups(layout, path, step, 0)
}

proof fn is_short(layout: Layout, path: [Step]) {
  require is_folded(layout, path)
  claim path.size <= 2 * (layout.recursion_groups.size + 1)

  pigeonhole_in_range(
    range_list(0, path.size),
    at => if path.get(at) is some(step) { 2 * (type_of(layout, step) + 1) + at % 2 } else { 0 },
    0,
    2 * (layout.recursion_groups.size + 1),
  )
}

spec fn kind_digit(step: Step) -> Int {
  match step {
    :shared(:vtable, _) => 1
    :shared(:overlap, _) => 2
    :shared(:value(type_id), _) => type_id + 3
    :shared(_, _) | :field(_) | :message => 0
  }
}

spec fn field_digit(step: Step) -> Int {
  if step is :field(field) | :shared(_, some(field)) { field + 1 } else { 0 }
}

spec fn digit_of(layout: Layout, step: Step) -> Int {
  kind_digit(step) * (layout.fields.size + 1) + field_digit(step)
}

proof fn digit_fits(layout: Layout, step: Step) {
  require is_known(layout, step)
  claim 0 < digit_of(layout, step) < step_limit(layout)
}

spec fn number_of(layout: Layout, path: [Step]) -> Int {
  last = path.last() else return 0
  number_of(layout, path[..path.size - 1]) * step_limit(layout) + digit_of(layout, last)
}

proof fn number_fits(layout: Layout, path: [Step], digit_count: Int) {
  require path.size <= digit_count, every step in path { is_known(layout, step) }
  claim 0 <= number_of(layout, path) < step_limit(layout).power(digit_count)
  claim (number_of(layout, path) == 0) == (path.size == 0)
  decreases path.size

  if path.last() is some(last) { number_fits(layout, path[..path.size - 1], digit_count - 1) }
}

proof fn numbers_differ(layout: Layout, a: [Step], b: [Step]) {
  require every step in a { is_known(layout, step) }
  require every step in b { is_known(layout, step) }
  claim if number_of(layout, a) == number_of(layout, b) { a == b }
  decreases a.size

  if a.last() is some(last_a) and b.last() is some(last_b) {
    digit_fits(layout, last_a)
    numbers_differ(layout, a[..a.size - 1], b[..b.size - 1])
  }
}

proof fn rows_are_limited(tree: Tree) {
  claim tree.rows.size <= row_limit(tree.layout)

  prove every path in tree.paths { 0 <= number_of(tree.layout, path) < row_limit(tree.layout) } by {
    is_short(tree.layout, path)
    number_fits(tree.layout, path, 2 * (tree.layout.recursion_groups.size + 1))
  }

  prove every j in 0..tree.paths.size {
    every i in 0..j {
      number_of(tree.layout, tree.paths[i]) != number_of(tree.layout, tree.paths[j])
    }
  } by {
    numbers_differ(tree.layout, tree.paths[i], tree.paths[j])
  }

  pigeonhole_in_range(tree.paths, path => number_of(tree.layout, path), 0, row_limit(tree.layout))
}
