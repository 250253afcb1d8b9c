// Claiming a batch, and what can then become of it.
import calls { Seen }
import server/backend { Tx, User }
import ../share/demand { Recipe }
import ../share/events { BatchStep }
import ./access
import ./account
import ./history
import ./state { Batch, State }

// A batch as someone saw it when they chose to give it back or throw it out.
pub data Stage { id: Text, is_made: Bool }

// `since` is when it was made, or else when it was claimed.
pub data ListedBatch {
  stage: Stage,
  preparation_id: Text,
  cook: Text,
  since: Moment,
  is_mine: Bool,
  may_change: Bool,
}

fn Stage.new(id: Str, batch: Batch) -> Stage { Stage { id, is_made: batch.made_at is not none } }

pub fn ListedBatch.new(db: State, user: User, id: Str, batch: Batch) -> ListedBatch {
  ListedBatch {
    stage: Stage(id, batch),
    preparation_id: batch.preparation_id,
    cook: account.name_of(db, batch.cook_id),
    since: batch.made_at else batch.claimed_at,
    is_mine: batch.cook_id == user.id,
    may_change: access.may_change_batch(user, batch),
  }
}

// The cook's screen may be behind, so the saved counts decide whether a batch is needed.
export mutation claim_one(
  user: User,
  edit db: State,
  edit tx: Tx,
  preparation_id: Text,
  seen: Seen<Recipe>,
) {
  (preparation, banquet) = access.preparation_to_change(db, user, tx.now, preparation_id, :cook)
  recipe = preparation.recipe
  seen.check_unchanged(
    recipe,
    message: "The chef has just changed {recipe.name}. Read it again before you claim a batch.",
  )
  if recipe.tally(banquet.menus, db.started(preparation_id)).still_needed() == 0 {
    fail calls.invalid(
      "No more {recipe.name} is needed. Someone took the last batch, or the count went down."
    )
  }

  batch = Batch { preparation_id, cook_id: user.id, claimed_at: tx.now }
  db.batches.insert(tx.new_id(), batch)
  record(edit db, edit tx, batch, :claimed)
}

// Marks a batch made, or takes that back.
export mutation set_made(user: User, edit db: State, edit tx: Tx, id: Text, is_made: Bool) {
  batch = access.batch_to_change(db, user, id)
  if Stage(id, batch).is_made == is_made { return }
  db.batches.put(id, Batch { ..batch, made_at: if is_made { tx.now } else { none } })
  record(edit db, edit tx, batch, if is_made { :made } else { :unmade })
}

// Gives back a batch that's claimed, or throws out one that's made. Either way it stops counting.
export mutation remove(user: User, edit db: State, edit tx: Tx, seen: Seen<Stage>) {
  id = seen.value.id
  batch = access.batch_to_change(db, user, id)
  seen.check_unchanged(Stage(id, batch))
  db.batches.remove(id)
  record(edit db, edit tx, batch, if batch.made_at is none { :given_back } else { :thrown_out })
}

fn record(edit db: State, edit tx: Tx, batch: Batch, step: BatchStep) {
  preparation = db.preparation_of(batch)
  cook = if batch.cook_id == tx.user_id { none } else { some(account.name_of(db, batch.cook_id)) }
  history.record(
    edit db,
    edit tx,
    preparation.banquet_id,
    :batch(step, preparation.recipe.name, cook),
  )
}
