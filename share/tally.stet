// The sums for one preparation, from the portions that are wanted to the batches still needed.
import ./values { BatchSize }

// `started` counts the batches that are claimed and those that are made.
pub data Tally { portions: Size, batch_size: BatchSize, started: Size }

// The portions, rounded up to whole batches.
pub fn Tally.required(self) -> Size {
  claim (result - 1) * @batch_size < @portions <= result * @batch_size

  @portions.ceil_div(@batch_size)
}

pub fn Tally.still_needed(self) -> Size {
  claim result == max(0, @required() - @started)

  // No guest goes without, and nobody is asked for a batch that no guest would touch.
  claim (@started + result) * @batch_size >= @portions
  claim result == 0 or (@started + result - 1) * @batch_size < @portions

  if @started < @required() { @required() - @started } else { 0 }
}

// The batches that are started, and those still to start.
pub fn Tally.planned(self) -> Size {
  claim result == @started + @still_needed()

  max(@required(), @started)
}

// The portions that have been started beyond those that are wanted.
pub fn Tally.surplus(self) -> Int {
  claim result >= 0
  claim if @still_needed() > 0 { result == 0 } else { @portions + result == @started * @batch_size }

  max(0, @started * @batch_size - @portions)
}

// The batches that could be dropped with every portion still there.
pub fn Tally.surplus_batches(self) -> Size {
  claim result == @surplus() / @batch_size

  max(0, @started - @required())
}

// The portions that will be left over once the batches that are still needed have been made too.
pub fn Tally.spare(self) -> Int {
  claim result >= 0
  claim result == (@started + @still_needed()) * @batch_size - @portions

  @planned() * @batch_size - @portions
}

// No fewer batches than are planned would hold the portions and keep those that are started.
pub proof fn planned_is_least(tally: Tally, batches: Size) {
  require batches >= tally.started and batches * tally.batch_size >= tally.portions
  claim tally.planned() <= batches
}

// More portions add a batch to the list exactly when they're more than the spare ones.
pub proof fn spare_is_exact(before: Tally, after: Tally) {
  require after.batch_size == before.batch_size and after.started == before.started
  require after.portions >= before.portions
  claim after.still_needed() >= before.still_needed()
  claim (after.still_needed() == before.still_needed())
    == (after.portions - before.portions <= before.spare())
}
