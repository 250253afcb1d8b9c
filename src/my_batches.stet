// The batches that a cook has claimed and not yet made, across all banquets.
import server/backend { Now, User }
import ../share/demand { Recipe }
import ./access
import ./banquets { Details }
import ./batches { ListedBatch }
import ./state { Batch, Preparation, State, Status }

// `surplus_batches` is for the preparation as a whole, since its batches are all alike.
pub data Claim {
  batch: ListedBatch,
  recipe: Recipe,
  banquet_id: Text,
  banquet: Details,
  status: Status,
  surplus_batches: Int,
}

// Those for the soonest banquet come first.
export query list(user: User, db: State, now: Now) -> List<Claim> {
  access.unfinished_batches(db, user)
    .map((id, batch) => describe(db, user, now, id, batch))
    .sorted_by(it => it.banquet.date)
}

fn describe(db: State, user: User, now: Moment, id: Str, batch: Batch) -> Claim {
  Preparation { banquet_id, recipe, .. } = db.preparation_of(batch)
  banquet = access.banquet(db, user, banquet_id)
  tally = recipe.tally(banquet.menus, db.started(batch.preparation_id))
  Claim {
    batch: ListedBatch(db, user, id, batch, banquet),
    recipe,
    banquet_id,
    banquet: Details(banquet),
    status: banquet.status(now),
    surplus_batches: tally.surplus_batches(),
  }
}
