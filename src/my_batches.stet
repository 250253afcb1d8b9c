// The batches that a cook has claimed and not yet made, across all banquets.
import server/backend { Now, User }
import ../share/demand { Recipe }
import ./access
import ./banquets { Details }
import ./batches { ListedBatch }
import ./preparations
import ./state { Batch, Preparation, State, Status }

// `surplus_batches` is for the preparation as a whole, and leaves out its batches to check.
pub data Claim {
  batch: ListedBatch,
  recipe: Recipe,
  banquet_id: Text,
  banquet: Details,
  status: Status,
  surplus_batches: Int,
}

// Those for the soonest banquet come first.
export query list(user: User, db: State, now: Now) -> List<Claim> {
  // A cook may have many batches of one preparation, so each surplus is worked out once.
  var surpluses = Map<Text, Int>()
  access.unfinished_batches(db, user)
    .map((id, batch) => {
      surplus = surpluses.get_or_insert_by(batch.preparation_id, () => sound_surplus(db, batch))
      describe(db, user, now, id, batch, surplus)
    })
    .sorted_by(it => it.banquet.date)
}

// The batches that would be to spare even if none of those to check were any good.
fn sound_surplus(db: State, batch: Batch) -> Int {
  (id, banquet) = (batch.preparation_id, db.banquet_of(batch))
  tally = preparations.tally_of(db, id, db.preparation_of(batch).banquet_id, banquet.menus)
  max(0, tally.surplus_batches() - db.to_check(id, banquet))
}

fn describe(
  db: State,
  user: User,
  now: Moment,
  id: Str,
  batch: Batch,
  surplus_batches: Int,
) -> Claim {
  Preparation { banquet_id, recipe, .. } = db.preparation_of(batch)
  banquet = access.banquet(db, user, banquet_id)
  Claim {
    batch: ListedBatch(db, user, id, batch, banquet),
    recipe,
    banquet_id,
    banquet: Details(banquet),
    status: banquet.status(now),
    surplus_batches,
  }
}
