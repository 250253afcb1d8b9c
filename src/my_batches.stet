// The batches that a cook has claimed and not yet made, across all banquets.
import server/backend { Now, User }
import ../share/demand { Recipe }
import ./access
import ./banquets { Details }
import ./batches { ListedBatch }
import ./lists
import ./state { Banquet, Batch, Preparation, State, Status }

// `surplus_batches` is for the preparation as a whole, and leaves out its batches to check.
pub data Claim {
  batch: ListedBatch,
  recipe: Recipe,
  banquet_id: Text,
  banquet: Details,
  status: Status,
  surplus_batches: Int,
}

// Those for the soonest banquet come first.
export query list(user: User, db: State, now: Now) -> List<Claim> {
  // A cook may have many batches for one banquet, so its list is only worked out once.
  var by_banquet = Map<Text, Map<Text, Int>>()
  access.unfinished_batches(db, user)
    .map((id, batch) => {
      banquet_id = db.preparation_of(batch).banquet_id
      surpluses = by_banquet.get_or_insert_by(banquet_id, () => {
        sound_surpluses(db, banquet_id, db.banquet_of(batch))
      })

      describe(db, user, now, id, batch, surpluses[batch.preparation_id])
    })
    .sorted_by(it => it.banquet.date)
}

// By a preparation's id, the batches that would be to spare even if none of those to check were any
// good.
fn sound_surpluses(db: State, banquet_id: Str, banquet: Banquet) -> Map<Text, Int> {
  Map.of(demand.needs(lists.lines_of(db, banquet_id), banquet.menus), need => {
    (need.line.id, max(0, need.tally().surplus_batches() - db.to_check(need.line.id, banquet)))
  })
}

fn describe(
  db: State,
  user: User,
  now: Moment,
  id: Str,
  batch: Batch,
  surplus_batches: Int,
) -> Claim {
  Preparation { banquet_id, recipe, .. } = db.preparation_of(batch)
  banquet = access.banquet(db, user, banquet_id)
  Claim {
    batch: ListedBatch(db, user, id, batch, banquet),
    recipe,
    banquet_id,
    banquet: Details(banquet),
    status: banquet.status(now),
    surplus_batches,
  }
}
