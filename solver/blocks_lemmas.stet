// Why picks for the outline, and for each block, are picks for the whole network.
part of blocks

// Each block has its own tasks' ways, and its table is a task of the outline.
spec fn Blocks.divides(self, ways: [List<Row>]) -> Bool {
  @partition.set_of.size == ways.size
    and @blocks.size == @partition.sets.size
    and @outline.ways.size == @blocks.size
    and every set, block in @blocks {
      block.breakdown.is_sound(block.network)
        and @outline.ways[set] == block.breakdown.rows()
        and block.network.ways.size == @partition.sets[set].size
        and every place, task in @partition.sets[set] { block.network.ways[place] == ways[task] }
    }
}

// Each link is within a block, or is a link of the outline.
spec fn Blocks.has_links(self) -> Bool {
  @after.size == @partition.set_of.size
    and @blocks.size == @partition.sets.size
    and @outline.after.size == @blocks.size
    and every task, set in @partition.set_of {
      inner = @blocks[set].network.after
      @partition.place_of[task] < inner.size and every need in @after[task] {
        need < task
          and if @partition.set_of[need] == set {
            inner[@partition.place_of[task]].has(@partition.place_of[need])
          } else {
            @outline.after[set].has(@partition.set_of[need])
          }
      }
    }
}

pub proof fn stays_sound(solved: Blocks, essential: Network, network: Network) {
  require solved.is_sound(essential), links.are_essential(essential.after, network.after)
  require essential.ways == network.ways, essential.dates == network.dates
  claim solved.is_sound(network)

  prove every times: Timetable {
    if times.keeps(essential.after) { times.keeps(network.after) }
  } by {
    links.essential_is_enough(essential.after, network.after, times)
  }
}
