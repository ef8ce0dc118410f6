// Counts a queue's unfinished runs by generation, so that a flush needn't look at any of them.
//
// A run belongs to the generation that's current when it's submitted. A flush closes that
// generation, and is done once no run is left in it or in an earlier one.

pub type Generation = Int where it >= 0

type Tally { generation: Generation, runs: Size }

// `open_runs` is the count for the generation that's `open`. `closed` has a tally for each earlier
// one that has runs left, and for `empty_count` others that are yet to be dropped.
pub type Generations {
  open: Generation = 0,
  open_runs: Size = 0,
  closed: Deque<Tally> = Deque(),
  empty_count: Int = 0,
}
  claim are_rising(@tallies(), below: @open)
  claim @empty_count == @tallies().count(tally => tally.runs == 0)

  // Empty generations are dropped from the front at once, which is all that `has_drained` needs.
  claim @closed.size == 0 or @closed[0].runs > 0
  claim every method { @drained_to() >= (old self).drained_to() }

  // It never has more than two tallies for each of the most runs that it has had at once.
  claim every method { @closed.size <= max(old @closed.size, 2 * @run_count()) }

pub fn Generations.new() -> Generations {
  claim every generation: Generation { result.runs_in(generation) == 0 }

  Generations {}
}

// Counts a new run, and returns its generation.
pub fn Generations.enter(edit self) -> Generation {
  claim never allocates
  claim result == (old self).current() and @current() == result
  claim every other: Generation {
    @runs_in(other) == (old self).runs_in(other) + if other == result { 1 } else { 0 }
  }

  @open_runs += 1
  @open
}

// Counts off a run that has finished, or was canceled or moved.
pub fn Generations.leave(edit self, generation: Generation) {
  claim never allocates
  claim @current() == (old self).current()
  claim every other: Generation {
    @runs_in(other) == (old self).runs_in(other) - if other == generation { 1 } else { 0 }
  }

  if generation == @open {
    @open_runs -= 1
    return
  }

  at = @position(generation)
  runs = @closed[at].runs - 1
  @closed.set(at, Tally { generation, runs })
  if runs == 0 { @empty_count += 1 }
  while @closed.size > 0 and @closed[0].runs == 0 {
    @closed.pop_front()
    @empty_count -= 1
  }
}

// Finds a closed generation's tally, by binary search.
fn Generations.position(self, generation: Generation) -> Int {
  claim terminates
  claim 0 <= result < @closed.size and @closed[result].generation == generation

  // Each generation has one tally at most, so if none has been swept out, these already meet.
  var low = max(@closed.size - (@open - generation), 0)
  var high = min(generation - @oldest(), @closed.size - 1)
  while low < high {
    decreases high - low

    middle = (low + high) / 2
    if @closed[middle].generation < generation { low = middle + 1 } else { high = middle }
  }

  if @closed[low].generation != generation { panic("a generation that has runs has a tally") }
  low
}

// Returns a boundary. Every run so far is in a generation below it, and no later run will be.
pub fn Generations.close(edit self) -> Generation {
  claim result == @current() and result >= (old self).current()
  claim every generation: Generation { @runs_in(generation) == (old self).runs_in(generation) }
  claim every generation: Generation {
    if generation >= result { @runs_in(generation) == 0 }
  }

  if @open_runs == 0 { return @open }
  @closed.push_back(Tally { generation: @open, runs: replace(edit @open_runs, 0) })
  @open += 1

  // A sweep drops most of the tallies that it looks at, so it takes constant time, amortized.
  if 2 * @empty_count > @closed.size {
    @closed.retain(tally => tally.runs > 0)
    @empty_count = 0
  }

  proof each_is_empty_or_has_a_run(@tallies())
  @open
}

// Whether a flush has closed a generation, and so waits for any run that's still in it.
pub fn Generations.is_closed(self, generation: Generation) -> Bool { generation < @open }

// Whether no run is left below a boundary that `close` returned.
pub fn Generations.has_drained(self, boundary: Generation) -> Bool {
  claim if result {
    every generation in 0..boundary { @runs_in(generation) == 0 }
  }

  claim result == (boundary <= @drained_to())
  claim if not result and boundary <= @current() {
    @oldest() < boundary and @runs_in(@oldest()) > 0
  }

  boundary <= @oldest()
}

// The first closed generation that has runs left, or else the open one.
fn Generations.oldest(self) -> Generation { @closed.first()?.generation else @open }

// The claims above are written in terms of these definitions, which are never compiled.

pub spec fn Generations.current(self) -> Int { @open }

pub spec fn Generations.drained_to(self) -> Int { @oldest() }

pub spec fn Generations.runs_in(self, generation: Int) -> Int {
  if generation == @open { return @open_runs }
  @tallies().sum(tally => if tally.generation == generation { tally.runs } else { 0 })
}

spec fn Generations.run_count(self) -> Int { @open_runs + @tallies().sum(tally => tally.runs) }

spec fn Generations.tallies(self) -> [Tally] { @closed.into_list() }

spec fn are_rising(tallies: [Tally], below: Int) -> Bool {
  every j, tally in tallies {
    tally.generation < below and every i in 0..j { tallies[i].generation < tally.generation }
  }
}

proof fn each_is_empty_or_has_a_run(tallies: [Tally]) {
  claim tallies.size <= tallies.count(tally => tally.runs == 0) + tallies.sum(tally => tally.runs)

  if tallies.size > 0 { each_is_empty_or_has_a_run(tallies[..tallies.size - 1]) }
}
