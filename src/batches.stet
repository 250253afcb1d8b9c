// Claiming a batch, and what can then become of it.
import calls { Seen }
import server/backend { Tx, User }
import ../share/demand { Recipe }
import ../share/events { BatchStep }
import ../share/limit
import ./access
import ./account
import ./history
import ./lists
import ./roles
import ./state { Banquet, Batch, Doubt, State }

// A batch as someone saw it when they chose to give it back or throw it out.
pub data Stage { id: Text, is_made: Bool }

// `since` is when it was made, or else when it was claimed.
pub data ListedBatch {
  stage: Stage,
  preparation_id: Text,
  cook: Text,
  since: Moment,
  doubt: Doubt?,
  is_mine: Bool,
  may_change: Bool,
  may_check: Bool,
}

fn Stage.new(id: Str, batch: Batch) -> Stage { Stage { id, is_made: batch.made_at is not none } }

pub fn ListedBatch.new(
  db: State,
  user: User,
  id: Str,
  batch: Batch,
  banquet: Banquet,
) -> ListedBatch {
  claim result.stage.id == id and result.preparation_id == batch.preparation_id
  claim result.doubt == db.doubt(batch, banquet)

  ListedBatch {
    stage: Stage(id, batch),
    preparation_id: batch.preparation_id,
    cook: account.name_of(db, batch.cook_id),
    since: batch.made_at else batch.claimed_at,
    doubt: db.doubt(batch, banquet),
    is_mine: batch.cook_id == user.id,
    may_change: access.may_change_batch(user, batch),
    may_check: access.duties(user).has(:check),
  }
}

// The cook's screen may be behind, so the saved counts decide whether a batch is needed.
export mutation claim_one(
  user: User,
  edit db: State,
  edit tx: Tx,
  preparation_id: Text,
  seen: Seen<Recipe>,
) {
  // The rules say which claims are refused. This says that all the others are saved.
  claim if roles.with_rank(user.role) is not :coordinator
      and is_wanted(old db, old tx.now, preparation_id, seen.value) {
    succeeds
  }

  claim if succeeds {
    any id: Text {
      (old db).batches.row(id) is none
        and db.batches.differs_only_at((old db).batches, id)
        and db.batches.row(id) == Batch { preparation_id, cook_id: user.id, claimed_at: tx.now }
    }
  }

  // So no base's portions change, as `demand.a_claim_changes_no_portions` shows.
  claim identical(db.lost, old db.lost)

  (preparation, banquet) = access.preparation_to_change(db, user, tx.now, preparation_id, :cook)
  recipe = preparation.recipe
  seen.check_unchanged(
    recipe,
    message: "The chef has just changed {recipe.name}. Read it again before you claim a batch.",
  )
  tally = lists.tally_of(db, preparation_id, preparation.banquet_id, banquet.menus)
  if tally.still_needed() == 0 {
    fail calls.invalid(
      "No more {recipe.name} is needed. Someone took the last batch, or the count went down."
    )
  }

  lines = lists.lines_of(db, preparation.banquet_id)
  if not limit.fits_another(lines, banquet.menus, preparation_id) {
    fail calls.invalid(limit.refusal())
  }

  batch = Batch { preparation_id, cook_id: user.id, claimed_at: tx.now }
  db.batches.insert(tx.new_id(), batch)
  record(edit db, edit tx, batch, :claimed)

  // The rule about needed batches does the same sum, on the rows as they were.
  prove db.started(preparation_id) <= tally.required()
  prove tally == lists.tally_of(old db, preparation_id, preparation.banquet_id, banquet.menus)
}

// Whether this is still the recipe, its banquet is open, the batches so far wouldn't hold its
// portions, and one more is within the limit.
spec fn is_wanted(db: State, now: Moment, preparation_id: Str, recipe: Recipe) -> Bool {
  db.preparations.row(preparation_id) is some(preparation)
    and preparation.recipe == recipe
    and db.banquets.row(preparation.banquet_id) is some(banquet)
    and not banquet.is_canceled
    and not state.has_passed(banquet.date, now)
    and db.started(preparation_id) * preparation.recipe.batch_size
      < lists.tally_of(db, preparation_id, preparation.banquet_id, banquet.menus).portions
    and limit.fits_another(
      lists.lines_of(db, preparation.banquet_id),
      banquet.menus,
      preparation_id,
    )
}

// Marks a batch made, or takes that back.
export mutation set_made(user: User, edit db: State, edit tx: Tx, id: Text, is_made: Bool) {
  claim succeeds == is_theirs(old db, user, id)
  claim if succeeds {
    db.batches.row(id) is some(batch) and (batch.made_at is not none) == is_made
  }

  claim every other: Text {
    other == id or db.batches.row(other) == (old db).batches.row(other)
  }

  // Nothing that the portions are worked out from changes.
  claim identical(db.lost, old db.lost)
    and identical(db.preparations, old db.preparations)
    and identical(db.banquets, old db.banquets)
  claim every preparation_id: Text {
    db.started(preparation_id) == (old db).started(preparation_id)
  }

  batch = access.batch_to_change(db, user, id)
  if Stage(id, batch).is_made == is_made { return }
  postponements = db.banquet_of(batch).postponements
  db.batches.put(id, Batch { ..batch, made_at: if is_made { tx.now } else { none }, postponements })
  record(edit db, edit tx, batch, if is_made { :made } else { :unmade })
}

// A chef's word that a batch will keep until its banquet's later date. What they saw has the number
// of postponements and not the date, since a banquet can be brought forward and put off again.
export mutation mark_still_good(
  user: User,
  edit db: State,
  edit tx: Tx,
  id: Text,
  seen: Seen<Doubt?>,
) {
  claim succeeds
    == (roles.with_rank(user.role) is :chef
      and (old db).batches.row(id) is some(earlier)
      and earlier.made_at is not none
      and seen.value is some(:put_off(moves_seen))
      and moves_seen == (old db).banquet_of(earlier).postponements
      and moves_seen != earlier.postponements)
  claim if succeeds {
    db.batches.row(id) is some(checked)
      and checked.made_at == (old db).batches.row(id)?.made_at
      and db.doubt(checked, db.banquet_of(checked)) is none
      and db.batches.differs_only_at((old db).batches, id)
  }

  access.permit(user, :check)
  batch = access.batch_to_change(db, user, id)
  doubt = db.doubt(batch, db.banquet_of(batch))
  seen.check_unchanged(
    doubt,
    message: "That batch or the banquet's date has just changed. Look at it again.",
  )
  some(:put_off(postponements)) = doubt
    else fail calls.invalid("Only a batch that was made before the banquet was put off needs that.")
  db.batches.put(id, Batch { ..batch, postponements })
  record(edit db, edit tx, batch, :still_good)
}

// Gives back a batch that's claimed, or throws out one that's made. Either way it stops counting.
export mutation remove(user: User, edit db: State, edit tx: Tx, seen: Seen<Stage>) {
  claim succeeds
    == (is_theirs(old db, user, seen.value.id)
      and ((old db).batches.row(seen.value.id)?.made_at is not none) == seen.value.is_made)
  claim if succeeds {
    db.batches.row(seen.value.id) is none
      and db.batches.differs_only_at((old db).batches, seen.value.id)
  }

  claim if succeeds and (old db).batches.row(seen.value.id) is some(gone) {
    every base_id: Text {
      db.lost_portions(base_id)
        == if base_id == gone.preparation_id and db.started(base_id) == 0 {
          0
        } else {
          (old db).lost_portions(base_id)
            + if gone.made_at is none { 0 } else { took(old db, gone, base_id) }
        }
    }
  }

  id = seen.value.id
  batch = access.batch_to_change(db, user, id)
  seen.check_unchanged(Stage(id, batch))
  if batch.made_at is not none { lose_bases(edit db, batch) }
  db.batches.remove(id)
  if db.started(batch.preparation_id) == 0 { db.lost.remove(batch.preparation_id) }
  record(edit db, edit tx, batch, if batch.made_at is none { :given_back } else { :thrown_out })
}

// A base that has no batches can't have gone into this one, so it loses nothing.
fn lose_bases(edit db: State, batch: Batch) {
  claim identical(db, State { ..old db, lost: db.lost })
  claim every id: Text { has_lost(old db, db, id, took(old db, batch, id)) }

  lines = lists.lines_of(db, db.preparation_of(batch).banquet_id)
  for done, base in lines {
    invariant identical(db, State { ..old db, lost: db.lost })
    invariant every id: Text {
      has_lost(
        old db,
        db,
        id,
        if (any i in 0..done { lines[i].id == id }) { took(old db, batch, id) } else { 0 },
      )
    }

    taken = base.recipe.per_batch.get(batch.preparation_id) else continue
    if base.started > 0 { db.lost.put(base.id, base.lost + taken) }
  }
}

// What a batch takes of a preparation on its own banquet, if that has any batches.
spec fn took(db: State, batch: Batch, base_id: Str) -> Int {
  base = db.preparations.row(base_id) else return 0
  is_there = db.preparations.row(batch.preparation_id)?.banquet_id == base.banquet_id
  if is_there and db.started(base_id) > 0 {
    base.recipe.per_batch.get(batch.preparation_id) else 0
  } else {
    0
  }
}

spec fn has_lost(before: State, after: State, id: Str, portions: Int) -> Bool {
  if portions == 0 {
    after.lost.row(id) == before.lost.row(id)
  } else {
    after.lost.row(id) is some(lost) and lost == before.lost_portions(id) + portions
  }
}

spec fn is_theirs(db: State, user: User, id: Str) -> Bool {
  db.batches.row(id) is some(batch)
    and (batch.cook_id == user.id or roles.with_rank(user.role) is :chef)
}

fn record(edit db: State, edit tx: Tx, batch: Batch, step: BatchStep) {
  preparation = db.preparation_of(batch)
  cook = if batch.cook_id == tx.user_id { none } else { some(account.name_of(db, batch.cook_id)) }
  history.record(
    edit db,
    edit tx,
    preparation.banquet_id,
    :batch(step, preparation.recipe.name, cook),
    cook_id: batch.cook_id,
  )
}
