// What a change to the guest counts does to the prep list.
import ./demand { Line, Menu, Need }

// One preparation's figures, before and after the change.
pub data Effect { preparation: Text, before: Figures, after: Figures }
pub data Figures { still_needed: Int, surplus_batches: Int }

fn Figures.new(need: Need) -> Figures {
  tally = need.tally()
  Figures { still_needed: tally.still_needed(), surplus_batches: tally.surplus_batches() }
}

fn Effect.new(before: Need, after: Need) -> Effect {
  claim result.preparation == before.line.recipe.name
  claim is_true_of(result.before, before) and is_true_of(result.after, after)

  Effect { preparation: before.line.recipe.name, before: Figures(before), after: Figures(after) }
}

// Leaves out the preparations whose batches stay as they are.
pub fn of_change(lines: [Line], before: [Menu], after: [Menu]) -> List<Effect> {
  // It lists, in order, just the preparations whose portions now call for another number of
  // batches.
  spec earlier = demand.needs(lines, before)
  spec later = demand.needs(lines, after)
  claim result
    == range_list(0, lines.size)
      .filter(at => earlier[at].tally().required() != later[at].tally().required())
      .map(at => Effect(earlier[at], later[at]))

  (was, now) = (demand.needs(lines, before), demand.needs(lines, after))
  var effects = List<Effect>()
  for at in 0..lines.size {
    invariant effects
      == range_list(0, at)
        .filter(i => earlier[i].tally().required() != later[i].tally().required())
        .map(i => Effect(earlier[i], later[i]))

    effect = Effect(was[at], now[at])
    if effect.before != effect.after { effects.push(effect) }
  }

  effects
}

// With the batches to start, and without those to spare, every portion is there and no batch is
// left untouched. Nobody is asked to start a batch while another is to spare.
spec fn is_true_of(figures: Figures, need: Need) -> Bool {
  Need { line, portions } = need
  batches = line.started + figures.still_needed - figures.surplus_batches
  (batches - 1) * line.recipe.batch_size < portions <= batches * line.recipe.batch_size
    and min(figures.still_needed, figures.surplus_batches) == 0
}

// Counts that only fall never ask the kitchen for more.
pub proof fn fewer_guests_add_nothing(lines: [Line], before: [Menu], after: [Menu]) {
  require after.size == before.size
  require every i, menu in after { menu.id == before[i].id and menu.guests <= before[i].guests }
  claim if demand.needs(lines, before) returns earlier
      and demand.needs(lines, after) returns later {
    every i in 0..lines.size {
      if Effect(earlier[i], later[i]) returns effect {
        effect.after.still_needed <= effect.before.still_needed
      }
    }
  }

  if demand.needs(lines, before) returns earlier and demand.needs(lines, after) returns later {
    prove every line in lines {
      demand.for_guests(line, after) <= demand.for_guests(line, before)
    }

    prove demand.would_do(earlier, lines, after)
    prove every i in 0..lines.size {
      later[i].tally().still_needed() <= earlier[i].tally().still_needed()
    }
  }
}
