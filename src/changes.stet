// The tests behind `State.rules`, under the same names and in the same order. Each compares the
// State before a change with the State after it. They don't use access.stet, so a slip there can't
// loosen them too.
import server/saved_state { Tx }
import ../share/bases
import ../share/events { BatchStep, Event }
import ../share/spelling
import ./lists
import ./people
import ./roles { Role }
import ./state { Banquet, Batch, Entry, Preparation, State }

// ## People's names

// A name goes with its account, even if it's the server that withdraws an invitation.
pub fn only_chefs_name_others(before: State, after: State, tx: Tx) -> Bool {
  is_chef(tx) or after.names.all_changes(before.names, (member_id, _, name) => {
    member_id == tx.user_id or (name is none and not people.has_account(tx, member_id))
  })
}

pub fn new_names_are_free(before: State, after: State) -> Bool {
  after.names.all_new_values(
    before.names,
    name => spelling.name_key(name),
    name_key => after.names.count_by(it => it.name_key, name_key) == 1,
  )
}

// ## Batches

pub fn claims_are_own(before: State, after: State, tx: Tx) -> Bool {
  after.batches.all_changes(before.batches, (_, old_batch, new_batch) => {
    batch = new_batch else return true
    earlier = old_batch else return batch.cook_id == tx.user_id and not is_coordinator(tx)
    batch.cook_id == earlier.cook_id and batch.preparation_id == earlier.preparation_id
  })
}

pub fn only_chefs_change_others_batches(before: State, after: State, tx: Tx) -> Bool {
  is_chef(tx) or after.batches.all_old_rows(before.batches, batch => batch.cook_id == tx.user_id)
}

// A batch is needed if the others wouldn't hold the portions that were wanted. A count may fall
// later, so only a preparation that gets a new batch is tested.
pub fn claims_are_needed(before: State, after: State) -> Bool {
  after.batches.all_new_values(
    before.batches,
    batch => batch.preparation_id,
    id => {
      preparation = before.preparations.get(id) else return false
      banquet = before.banquets.get(preparation.banquet_id) else return false
      tally = lists.tally_of(before, id, preparation.banquet_id, banquet.menus)
      after.started(id) <= tally.required()
    },
  )
}

pub fn claims_are_in_time(before: State, after: State, tx: Tx) -> Bool {
  after.batches.all_new_values(
    before.batches,
    batch => batch.preparation_id,
    id => {
      after.preparations.get(id) is some(preparation)
        and after.banquets.get(preparation.banquet_id) is some(banquet)
        and is_open(banquet, tx)
    },
  )
}

// The counts are in the banquet's row, so this covers every change to that.
pub fn counts_leave_batches_alone(before: State, after: State) -> Bool {
  same_banquets(before, after) or same_batches(before, after)
}

pub fn recipes_leave_batches_alone(before: State, after: State) -> Bool {
  same_preparations(before, after) or same_batches(before, after)
}

// A batch is good for the postponements so far, and no later ones, when it's made or a chef says
// so.
pub fn only_chefs_say_still_good(before: State, after: State, tx: Tx) -> Bool {
  after.batches.all_changes(before.batches, (_, old_batch, new_batch) => {
    batch = new_batch else return true
    if batch.made_at is none { return true }
    (old_batch?.made_at is none or is_chef(tx))
      and after.preparations.get(batch.preparation_id) is some(preparation)
      and after.banquets.get(preparation.banquet_id)?.postponements == batch.postponements
  })
}

// ## Lost portions

pub fn losses_need_batches(before: State, after: State) -> Bool {
  after.lost.all_changes(before.lost, (id, _, lost) => lost is none or after.started(id) > 0)
    and after.batches.all_changes(before.batches, (_, old_batch, new_batch) => {
      (some(gone), none) = (old_batch, new_batch) else return true
      after.started(gone.preparation_id) > 0 or not after.lost.has(gone.preparation_id)
    })
}

// They also go with the base's last batch, whoever removes that.
pub fn losses_are_accounted_for(before: State, after: State, tx: Tx) -> Bool {
  after.lost.all_changes(before.lost, (id, old_row, new_row) => {
    earlier = old_row else 0
    if new_row is some(later) { return later > earlier and throws_out_a_batch(before, after) }
    if after.started(id) == 0 { return true }
    base = after.preparations.get(id) else return false
    is_chef(tx)
      and is_on_open_list(after, base, tx)
      and has_new_event(before, after, base.banquet_id, :lost_cleared(base.recipe.name, earlier))
  })
}

fn throws_out_a_batch(before: State, after: State) -> Bool {
  not after.batches.all_changes(before.batches, (_, old_batch, new_batch) => {
    step_between(old_batch, new_batch) is not :thrown_out
  })
}

// ## Preparations

pub fn only_chefs_change_preparations(before: State, after: State, tx: Tx) -> Bool {
  is_chef(tx) or same_preparations(before, after)
}

pub fn started_preparations_stay(before: State, after: State) -> Bool {
  after.preparations.all_changes(before.preparations, (id, old_row, new_row) => {
    earlier = old_row else return true
    if before.started(id) == 0 { return true }
    new_row is some(row)
      and row.recipe.batch_size == earlier.recipe.batch_size
      and row.banquet_id == earlier.banquet_id
  })
}

// A preparation that moves changes two lists, so the one that it leaves is tested too.
pub fn closed_lists_stay(before: State, after: State, tx: Tx) -> Bool {
  after.preparations.all_changes(before.preparations, (_, old_row, new_row) => {
    is_on_open_list(before, old_row, tx) and is_on_open_list(after, new_row, tx)
  })
}

// A preparation that goes into nothing can't be part of a loop.
pub fn lists_have_no_loops(before: State, after: State) -> Bool {
  after.preparations.all_changes(before.preparations, (_, _, new_row) => {
    row = new_row else return true
    row.recipe.per_batch.is_empty() or not has_loop(after, row.banquet_id)
  })
}

fn has_loop(db: State, banquet_id: Str) -> Bool {
  _ = bases.users_first(lists.lines_of(db, banquet_id)) catch _ { return true }
  false
}

// ## Banquets

pub fn only_planners_change_banquets(before: State, after: State, tx: Tx) -> Bool {
  is_coordinator(tx) or is_chef(tx) or same_banquets(before, after)
}

pub fn banquets_stay(before: State, after: State) -> Bool {
  after.banquets.all_changes(before.banquets, (_, _, new_row) => new_row is not none)
}

// The one change that's allowed is to restore a canceled banquet before its date is over.
pub fn closed_banquets_stay(before: State, after: State, tx: Tx) -> Bool {
  after.banquets.all_changes(before.banquets, (_, old_row, new_row) => {
    earlier = old_row else return true
    restored = Banquet { ..earlier, is_canceled: false }
    is_open(earlier, tx) or (is_open(restored, tx) and new_row == restored)
  })
}

pub fn dates_are_ahead(before: State, after: State, tx: Tx) -> Bool {
  after.banquets.all_new_values(
    before.banquets,
    banquet => banquet.date,
    date => not state.has_passed(date, tx.now),
  )
}

pub fn postponements_are_counted(before: State, after: State) -> Bool {
  after.banquets.all_changes(before.banquets, (_, old_row, new_row) => {
    (some(earlier), some(banquet)) = (old_row, new_row) else return true
    banquet.postponements == earlier.postponements + Int(banquet.date > earlier.date)
  })
}

pub fn menus_with_guests_stay(before: State, after: State) -> Bool {
  after.banquets.all_changes(before.banquets, (_, old_row, new_row) => {
    (some(earlier), some(banquet)) = (old_row, new_row) else return true
    earlier.menus.all(menu => menu.guests == 0 or banquet.menus.any(kept => kept.id == menu.id))
  })
}

// ## The history

// Each banquet that a change touches, by any of its rows, has to gain an entry.
pub fn changes_are_recorded(before: State, after: State) -> Bool {
  after.banquets.all_changes(before.banquets, (id, _, _) => has_new_entry(before, after, id))
    and after.preparations.all_changes(before.preparations, (_, old_row, new_row) => {
      (old_row is not some(row) or has_new_entry(before, after, row.banquet_id))
        and (new_row is not some(row) or has_new_entry(before, after, row.banquet_id))
    })
    and after.batches.all_changes(before.batches, (_, old_row, new_row) => {
      (new_row?.preparation_id else old_row?.preparation_id) is some(id)
        and after.preparations.get(id) is some(preparation)
        and has_new_entry(before, after, preparation.banquet_id)
    })
}

fn has_new_entry(before: State, after: State, banquet_id: Str) -> Bool {
  after.history.count_under(banquet_id) > before.history.count_under(banquet_id)
}

pub fn history_is_never_rewritten(before: State, after: State, tx: Tx) -> Bool {
  after.history.all_changes(before.history, (_, old_entry, new_entry) => {
    old_entry is none and new_entry?.user_id == tx.user_id
  })
}

// Each batch that changes has a new entry that says how. The totals have to agree too, or one entry
// could cover for any number of lost batches.
pub fn batches_are_accounted_for(before: State, after: State) -> Bool {
  each_is_told = after.batches.all_changes(before.batches, (_, old_batch, new_batch) => {
    id = new_batch?.preparation_id else old_batch?.preparation_id else return false
    preparation = after.preparations.get(id) else return false
    has_new_step(before, after, preparation, step_between(old_batch, new_batch))
  })

  each_is_told
    and after.batches.total_change(before.batches, _ => 1)
      == after.history.total_change(before.history, batches_gained)
}

fn has_new_step(before: State, after: State, preparation: Preparation, step: BatchStep) -> Bool {
  not after.history.all_changes(before.history, ((banquet_id, _), _, entry) => {
    not (banquet_id == preparation.banquet_id
      and entry?.event is some(:batch(told, name, _))
      and told == step
      and name == preparation.recipe.name)
  })
}

fn batches_gained(entry: Entry) -> Int {
  match entry.event {
    :batch(:claimed, _, _) => 1
    :batch(:given_back | :thrown_out, _, _) => -1
    else => 0
  }
}

// Each of a banquet's own details that changes has a new entry that says so.
pub fn details_are_accounted_for(before: State, after: State) -> Bool {
  after.banquets.all_changes(before.banquets, (id, old_row, new_row) => {
    (some(earlier), some(banquet)) = (old_row, new_row) else return true
    is_edited = banquet.name != earlier.name or banquet.note != earlier.note
    new_status = if banquet.is_canceled { Event.banquet_canceled } else { Event.banquet_restored }
    (not is_edited or has_new_event(before, after, id, :banquet_edited))
      and (banquet.date == earlier.date
        or has_new_event(before, after, id, :banquet_moved(earlier.date, banquet.date)))
      and (banquet.is_canceled == earlier.is_canceled
        or has_new_event(before, after, id, new_status))
  })
}

pub fn renames_are_accounted_for(before: State, after: State) -> Bool {
  after.preparations.all_changes(before.preparations, (_, old_row, new_row) => {
    (some(earlier), some(row)) = (old_row, new_row) else return true
    row.recipe.name == earlier.recipe.name
      or has_new_event(
        before,
        after,
        row.banquet_id,
        :preparation_renamed(earlier.recipe.name, row.recipe.name),
      )
  })
}

// ## What several of them ask

fn is_chef(tx: Tx) -> Bool { tx.role >= Role.chef.rank() }
fn is_coordinator(tx: Tx) -> Bool { tx.role >= Role.coordinator.rank() and not is_chef(tx) }

fn same_banquets(before: State, after: State) -> Bool {
  after.banquets.all_changes(before.banquets, (_, _, _) => false)
}

fn same_preparations(before: State, after: State) -> Bool {
  after.preparations.all_changes(before.preparations, (_, _, _) => false)
}

fn same_batches(before: State, after: State) -> Bool {
  after.batches.all_changes(before.batches, (_, _, _) => false)
}

fn is_open(banquet: Banquet, tx: Tx) -> Bool {
  not banquet.is_canceled and not state.has_passed(banquet.date, tx.now)
}

fn is_on_open_list(db: State, row: Preparation?, tx: Tx) -> Bool {
  preparation = row else return true
  db.banquets.get(preparation.banquet_id) is some(banquet) and is_open(banquet, tx)
}

fn step_between(old_batch: Batch?, new_batch: Batch?) -> BatchStep {
  earlier = old_batch else return :claimed
  match new_batch {
    some(batch) if batch.made_at is none => :unmade
    some(_) => if earlier.made_at is none { :made } else { :still_good }
    none => if earlier.made_at is none { :given_back } else { :thrown_out }
  }
}

fn has_new_event(before: State, after: State, id: Str, event: Event) -> Bool {
  not after.history.all_changes(before.history, ((banquet_id, _), _, entry) => {
    not (banquet_id == id and entry?.event == event)
  })
}
