// What a change to the guest counts does to the prep list.
import ./demand { Line, Menu }

// One preparation's figures, before and after the change.
pub data Effect { preparation: Text, before: Figures, after: Figures }
pub data Figures { still_needed: Int, surplus_batches: Int }

fn Figures.new(line: Line, menus: [Menu]) -> Figures {
  tally = line.tally(menus)
  Figures { still_needed: tally.still_needed(), surplus_batches: tally.surplus_batches() }
}

fn Effect.new(line: Line, before: [Menu], after: [Menu]) -> Effect {
  claim result.preparation == line.recipe.name
  claim is_true_of(result.before, line, before) and is_true_of(result.after, line, after)

  Effect {
    preparation: line.recipe.name,
    before: Figures(line, before),
    after: Figures(line, after),
  }
}

// Leaves out the preparations whose batches stay as they are.
pub fn of_change(lines: [Line], before: [Menu], after: [Menu]) -> List<Effect> {
  // It lists, in order, just the preparations whose guests now call for another number of batches.
  claim result == lines
    .filter(line => is_affected(line, before, after))
    .map(line => Effect(line, before, after))

  var effects = List<Effect>()
  for line in lines {
    effect = Effect(line, before, after)
    if effect.before != effect.after { effects.push(effect) }
  }

  effects
}

spec fn is_affected(line: Line, before: [Menu], after: [Menu]) -> Bool {
  line.tally(before).required() != line.tally(after).required()
}

// With the batches to start, and without those to spare, every guest is served and no batch is left
// untouched. Nobody is asked to start a batch while another is to spare.
spec fn is_true_of(figures: Figures, line: Line, menus: [Menu]) -> Bool {
  portions = menus.sum(menu => menu.guests * line.recipe.portions_each(menu))
  batches = line.started + figures.still_needed - figures.surplus_batches
  (batches - 1) * line.recipe.batch_size < portions <= batches * line.recipe.batch_size
    and min(figures.still_needed, figures.surplus_batches) == 0
}

// Counts that only fall never ask the kitchen for more.
pub proof fn fewer_guests_add_nothing(line: Line, before: [Menu], after: [Menu]) {
  require after.size == before.size
  require every i, menu in after { menu.id == before[i].id and menu.guests <= before[i].guests }
  claim if Effect(line, before, after) returns effect {
    effect.after.still_needed <= effect.before.still_needed
  }
}
