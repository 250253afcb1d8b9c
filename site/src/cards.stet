// Decides the state of each card on the prep list. The views only draw what this says.
import ../../share/bases
import ../../share/demand { Need }
import ../../src/batches { ListedBatch }
import ../../src/board { Board }

pub type Verdict =
  // At least one of these is above zero.
  | to_do(to_start: Int, to_check: Int)
  // It would be covered, but it has a claim that can't be made until these bases are.
  | waiting(bases: List<Text>)
  | covered

// A banquet that's canceled or over has no verdicts. "Hide finished" hides a card that's finished.
pub data Card { need: Need, batches: List<ListedBatch>, verdict: Verdict?, is_finished: Bool }

// They're in the list's order.
pub fn cards_of(needs: [Need], board: Board) -> List<Card> {
  var by_preparation = Map<Text, List<ListedBatch>>()
  for batch in board.batches {
    by_preparation.get_or_insert(batch.preparation_id, []).push(batch)
  }

  var cards = needs.map(need => {
    batches = by_preparation.get(need.line.id) else []
    is_finished = need.tally().still_needed() == 0 and batches.all(batch => is_done(batch, board))
    Card { need, batches, verdict: none, is_finished }
  })

  if board.status is :open {
    // A card's verdict depends on those of its bases, so they're decided first.
    order = bases.users_first(board.lines) catch _ { panic("a loop is never saved") }
    for at in reverse order { cards[at].verdict = verdict_of(cards[at], cards) }
  }

  cards
}

// A card folds away the batches that are done. Nobody has to check a batch for a banquet that's
// canceled or over.
pub fn is_done(batch: ListedBatch, board: Board) -> Bool {
  batch.stage.is_made and (batch.doubt is none or board.status is not :open)
}

fn verdict_of(card: Card, cards: [Card]) -> Verdict {
  to_start = card.need.tally().still_needed()
  to_check = card.batches.count(batch => batch.doubt is not none)
  if to_start > 0 or to_check > 0 { return :to_do(to_start, to_check) }
  if card.batches.all(batch => batch.stage.is_made) { return :covered }

  awaited = cards
    .filter(base => base.verdict is not some(:covered) and base.need.line.goes_into(card.need.line))
    .map(base => Text(base.need.line.recipe.name))
  if awaited.is_empty() { :covered } else { :waiting(awaited) }
}
