// Why the running total in workload.stet is what's held.
part of workload

proof fn own_output_is_held(stages: [Stage], at: Int) {
  require is_chain(stages), 0 <= at < stages.size

  claim pixels_held(stages, at + 1, at)
    == pixels_held(stages, at, at)
      + if stages[at].row.item is :product(_) { 0 } else { pixels_in(stages[at].gives) }
}

// Once a row has run, the only image that may go is its input, and that's if it's the last child.
proof fn last_reader_drops(stages: [Stage], count: Int, at: Int) {
  require is_chain(stages), 0 <= at < stages.size, 0 <= count <= stages.size

  spec row = stages[at].row
  claim pixels_held(stages, count, at + 1)
    == pixels_held(stages, count, at)
      - if at > 0 and row.is_last_child and row.parent < count {
        pixels_in(stages[at].receives)
      } else {
        0
      }

  if count > 0 { last_reader_drops(stages, count - 1, at) }
}
