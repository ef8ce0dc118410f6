// Counts a queue's unfinished runs by generation, so that a flush needn't look at any of them.
//
// A run belongs to the generation that's current when it's submitted. A flush closes that
// generation, and is done once no run is left in it or in an earlier one.

pub type Generation = Int where it >= 0

// `closed` has a count for each generation from `oldest` on, and `open` is the current one's count.
pub type Generations { oldest: Generation = 0, closed: Deque<Size> = Deque(), open: Size = 0 }
  // Empty generations are dropped from the front at once, which is all that `has_drained` needs.
  claim @closed.size == 0 or @closed[0] > 0
  claim every method { @drained_to() >= (old self).drained_to() }

  // It never has more than two counts for each of the most runs that it has had at once.
  claim every method { @closed.size <= max(old @closed.size, 2 * @run_count()) }

pub fn Generations.new() -> Generations {
  claim every generation: Generation { result.runs_in(generation) == 0 }

  Generations {}
}

// Counts a new run, and returns its generation.
pub fn Generations.enter(edit self) -> Generation {
  claim never allocates
  claim result == (old self).current() and @current() == result
  claim every other: Generation {
    @runs_in(other) == (old self).runs_in(other) + if other == result { 1 } else { 0 }
  }

  @open += 1
  @oldest + @closed.size
}

// Counts off a run that has finished, or was canceled or moved.
pub fn Generations.leave(edit self, generation: Generation) {
  claim never allocates
  claim @current() == (old self).current()
  claim every other: Generation {
    @runs_in(other) == (old self).runs_in(other) - if other == generation { 1 } else { 0 }
  }

  at = generation - @oldest
  if at == @closed.size {
    @open -= 1
    return
  }

  @closed.set(at, @closed[at] - 1)
  while @closed.size > 0 and @closed[0] == 0 {
    @closed.pop_front()
    @oldest += 1
  }
}

// Returns a boundary. Every run so far is in a generation below it, and no later run will be.
pub fn Generations.close(edit self) -> Generation {
  claim result == @current() and result >= (old self).current()
  claim every generation: Generation { @runs_in(generation) == (old self).runs_in(generation) }
  claim every generation: Generation {
    if generation >= result { @runs_in(generation) == 0 }
  }

  if @open > 0 { @closed.push_back(replace(edit @open, 0)) }
  @oldest + @closed.size
}

// Whether a flush has closed a generation, and so waits for any run that's still in it.
pub fn Generations.is_closed(self, generation: Generation) -> Bool {
  generation < @oldest + @closed.size
}

// Whether no run is left below a boundary that `close` returned.
pub fn Generations.has_drained(self, boundary: Generation) -> Bool {
  claim if result {
    every generation in 0..boundary { @runs_in(generation) == 0 }
  }

  claim result == (boundary <= @drained_to())
  claim if not result and boundary <= @current() { @oldest < boundary and @runs_in(@oldest) > 0 }

  boundary <= @oldest
}

// The claims above are written in terms of these definitions, which are never compiled.

pub spec fn Generations.current(self) -> Int { @oldest + @closed.size }

pub spec fn Generations.drained_to(self) -> Int { @oldest }

spec fn Generations.run_count(self) -> Int { @open + @closed.into_list().sum() }

pub spec fn Generations.runs_in(self, generation: Int) -> Int {
  if generation == @current() { return @open }
  if @oldest <= generation < @current() { @closed[generation - @oldest] } else { 0 }
}
