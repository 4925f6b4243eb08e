// Finds the quickest of many results without looking at each, when each has two durations.

// A result's index, and its minutes in each direction.
pub data Leader { index: Size, out: Int, back: Int }

// Of the leaders that were added, those that no later one is as quick as in both directions.
pub type Front { pub readonly leaders: List<Leader> }
  // Each is slower out and quicker back than those before it.
  claim every b in 0..@leaders.size {
    every a in 0..b {
      @leaders[a].out < @leaders[b].out and @leaders[a].back > @leaders[b].back
    }
  }

pub spec fn is_as_quick(a: Leader, b: Leader) -> Bool { a.out <= b.out and a.back <= b.back }

pub fn Front.new() -> Front { Front { leaders: [] } }

// Returns the leader that's quickest back, of those that take at most these minutes out.
pub fn Front.quickest_back(self, out: Int) -> Leader? {
  claim if result is some(best) { @leaders.has(best) and best.out <= out }
  claim every leader in @leaders {
    if leader.out <= out {
      result is some(best) and (best == leader or best.back < leader.back)
    }
  }

  @leaders[..@leaders.partition_point(leader => leader.out <= out)].last()
}

// The newcomer replaces each leader that it's as quick as. None may be plainly quicker than it.
pub fn Front.add(edit self, newcomer: Leader) {
  proved require every leader in @leaders {
    if is_as_quick(leader, newcomer) { is_as_quick(newcomer, leader) }
  }

  claim @leaders.has(newcomer)
  claim every leader in @leaders { leader == newcomer or (old @leaders).has(leader) }
  claim every leader in old @leaders { @leaders.has(leader) or is_as_quick(newcomer, leader) }

  start = @leaders.partition_point(leader => leader.out < newcomer.out)
  end = @leaders.partition_point(leader => leader.back >= newcomer.back)
  @leaders.remove_range(start, end)
  @leaders.insert(start, newcomer)
}
