// The tests behind `State.rules`. Each compares the State before a change with the State after it.
// They don't use access.stet, so a slip there can't loosen them too.
import server/saved_state { Tx }
import ./roles { Role }
import ./state { State }

pub fn is_chef(tx: Tx) -> Bool { tx.role >= Role.chef.rank() }
pub fn is_coordinator(tx: Tx) -> Bool { tx.role >= Role.coordinator.rank() and not is_chef(tx) }

pub fn same_banquets(before: State, after: State) -> Bool {
  after.banquets.all_changes(before.banquets, (_, _, _) => false)
}

pub fn same_preparations(before: State, after: State) -> Bool {
  after.preparations.all_changes(before.preparations, (_, _, _) => false)
}

// New batches may have been added.
pub fn batches_are_untouched(before: State, after: State) -> Bool {
  after.batches.all_old_rows(before.batches, _ => false)
}

pub fn claims_are_own(before: State, after: State, tx: Tx) -> Bool {
  after.batches.all_changes(before.batches, (_, old_batch, new_batch) => {
    batch = new_batch else return true
    earlier = old_batch else return batch.cook_id == tx.user_id and not is_coordinator(tx)
    batch.cook_id == earlier.cook_id and batch.preparation_id == earlier.preparation_id
  })
}

// A batch is needed if the others wouldn't serve every guest. A count may fall later, so only a
// preparation that gets a new batch is tested.
pub fn claims_are_needed(before: State, after: State) -> Bool {
  after.batches.all_new_values(
    before.batches,
    batch => batch.preparation_id,
    id => {
      preparation = after.preparations.get(id) else return false
      banquet = after.banquets.get(preparation.banquet_id) else return false
      tally = preparation.recipe.tally(banquet.menus, after.started(id))
      tally.started <= tally.required()
    },
  )
}

pub fn claims_are_in_time(before: State, after: State, tx: Tx) -> Bool {
  after.batches.all_new_values(
    before.batches,
    batch => batch.preparation_id,
    id => {
      after.preparations.get(id) is some(preparation)
        and after.banquets.get(preparation.banquet_id) is some(banquet)
        and not banquet.is_canceled
        and not state.has_passed(banquet.date, tx.now)
    },
  )
}

pub fn started_preparations_stay(before: State, after: State) -> Bool {
  after.preparations.all_changes(before.preparations, (id, old_row, new_row) => {
    earlier = old_row else return true
    if before.started(id) == 0 { return true }
    new_row is some(row)
      and row.recipe.batch_size == earlier.recipe.batch_size
      and row.banquet_id == earlier.banquet_id
  })
}

// Each banquet that a change touches, by any of its rows, has to gain an entry.
pub fn are_recorded(before: State, after: State) -> Bool {
  after.banquets.all_changes(before.banquets, (id, _, _) => has_new_entry(before, after, id))
    and after.preparations.all_changes(before.preparations, (_, old_row, new_row) => {
      (new_row?.banquet_id else old_row?.banquet_id) is some(id)
        and has_new_entry(before, after, id)
    })
    and after.batches.all_changes(before.batches, (_, old_row, new_row) => {
      (new_row?.preparation_id else old_row?.preparation_id) is some(id)
        and after.preparations.get(id) is some(preparation)
        and has_new_entry(before, after, preparation.banquet_id)
    })
}

fn has_new_entry(before: State, after: State, banquet_id: Str) -> Bool {
  after.history.count_under(banquet_id) > before.history.count_under(banquet_id)
}
