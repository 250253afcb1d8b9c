// What a change to the guest counts does to the prep list.
import ./demand { Line, Menu }

// One preparation's figures, before and after the change.
pub data Effect { preparation: Text, before: Figures, after: Figures }
pub data Figures { still_needed: Int, surplus_batches: Int }

fn Figures.new(line: Line, menus: [Menu]) -> Figures {
  tally = line.tally(menus)
  Figures { still_needed: tally.still_needed(), surplus_batches: tally.surplus_batches() }
}

// Leaves out the preparations whose batches stay as they are.
pub fn of_change(lines: [Line], before: [Menu], after: [Menu]) -> List<Effect> {
  effects = lines.map(line => Effect {
    preparation: line.recipe.name,
    before: Figures(line, before),
    after: Figures(line, after),
  })

  effects.filter(effect => effect.before != effect.after)
}
