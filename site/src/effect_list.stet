// Says what a change to the counts means for each preparation.
import ../../share/effects { Effect }
import ./words

pub view EffectList(effects: List<Effect>) {
  <ul class="effects">
    for i, effect in effects key i {
      <li class.more={effect.after.still_needed > effect.before.still_needed}>
        <strong>{effect.preparation}</strong>
        " {describe(effect)}"
      </li>
    }
  </ul>
}

fn describe(effect: Effect) -> Text {
  Effect { before, after, .. } = effect
  more = after.still_needed - before.still_needed
  var parts = List<Text>()
  if more > 0 { parts.push("+{words.batches(more)}") }

  if more < 0 { parts.push("−{words.batches(-more)}") }

  if after.surplus_batches > 0 {
    parts.push("leaves {words.batches(after.surplus_batches)} to spare")
  } else if before.surplus_batches > 0 {
    parts.push("draws on the surplus")
  }

  parts.join(", ")
}
