// What the server saves, and the rules that it follows. Rows are held in memory, and each change is
// synced to a log on disk before the reply is sent.
import time
import server/members
import server/saved_state
import server/store
import ../share/demand { Menu, Recipe }
import ../share/events { Event }
import ../share/spelling
import ../share/values { BatchSize, Name, Note }
import ./changes
import ./roles { Role }

// A form shows the message that follows each `where`.
pub type UserName = Text
  where not it.is_blank() and it.char_count() <= 100, "Enter a name of up to 100 characters."

// This isn't a unique index, since an earlier release let people share a name, and they may keep
// it.
pub data NameIndexes { name_key: store.Index<Text> }

pub NameIndexes is store.Indexes<Text, UserName> {
  fn add_keys(edit self, _id: Text, name: UserName) { @name_key.add(spelling.name_key(name)) }
}

// `postponements` counts its moves to a later date.
pub data Banquet {
  name: Name,
  date: time.Date,
  note: Note = "",
  menus: List<Menu> = [],
  is_canceled: Bool = false,
  postponements: Int = 0,
}

pub type Status = open | over | canceled

pub fn Banquet.status(self, now: Moment) -> Status {
  if @is_canceled { :canceled } else if has_passed(@date, now) { :over } else { :open }
}

// The server doesn't know the kitchen's time zone, so a day lasts until it has ended everywhere.
pub fn has_passed(date: time.Date, now: Moment) -> Bool {
  // The last place where a day ends is 12 hours behind UTC.
  claim if 0 < time.date(now).year < 9999 { result == (date < time.date(now - 12h)) }

  now >= date.start_of_day() + 36h
}

// A chef writes a preparation by adding it by hand, or by changing its name, note or batch size.
// `order` is a new id from when they last did, since two times can tie. An earlier release's rows
// are `unknown`. "Reuse" goes by this to pick among preparations that share a name.
pub type Origin = unknown | copied | written(order: Text)

pub data Preparation { banquet_id: Text, recipe: Recipe, origin: Origin = :unknown }
pub data PreparationIndexes { banquet: store.Index<Text> }

pub PreparationIndexes is store.Indexes<Text, Preparation> {
  fn add_keys(edit self, _id: Text, preparation: Preparation) {
    @banquet.add(preparation.banquet_id)
  }
}

pub data Version { note: Note, batch_size: BatchSize }

// A batch is claimed until it has a `made_at`. Once it's made, `postponements` is how many its
// banquet had when it was last known to be good. So a move needn't touch any batch.
pub data Batch {
  preparation_id: Text,
  cook_id: Text,
  claimed_at: Moment,
  made_at: Moment? = none,
  postponements: Int = 0,
}

pub data BatchIndexes { preparation: store.Index<Text>, unfinished_by_cook: store.Index<Text> }

pub BatchIndexes is store.Indexes<Text, Batch> {
  fn add_keys(edit self, _id: Text, batch: Batch) {
    @preparation.add(batch.preparation_id)
    if batch.made_at is none { @unfinished_by_cook.add(batch.cook_id) }
  }
}

// Why a batch is to check. It counts in every figure all the same.
pub type Doubt = cook_disabled | put_off(postponements: Int)

// `cook_id` says whose batch the event is about. An entry from an earlier release has only the name
// that's in its event.
pub data Entry { at: Moment, user_id: Text, event: Event, cook_id: Text? = none }

pub data EntryIndexes {
  // By a banquet's id, and whether only the changes to its counts are wanted.
  listing: store.Index<(Text, Bool)>,

  // By a banquet's id and a preparation's name, the entries in which a chef may have written it.
  // It's only for reuse_guesses.stet.
  writing: store.Index<(Text, Text)>,
}

pub EntryIndexes is store.Indexes<(Text, Text), Entry> {
  fn add_keys(edit self, key: (Text, Text), entry: Entry) {
    @listing.add((key.0, false))
    if entry.event is :counts_changed(_) { @listing.add((key.0, true)) }
    if entry.event is :preparation_added(name) | :preparation_changed(name) {
      @writing.add((key.0, name))
    }
  }
}

// The whole kitchen works from the same rows, so none of them is private.
pub type State {
  // By user id. Show these to others, and not email addresses.
  pub names: store.Table<Text, UserName, store.InMemory, NameIndexes> = store.Table(),

  // By user id, the id of the chef who last invited them.
  pub inviters: store.Table<Text, Text> = store.Table(),

  // By user id, the accounts that are disabled. This copies what the accounts say, since a query
  // that reads these tables can't read those.
  pub disabled: store.Table<Text, ()> = store.Table(),
  pub banquets: store.Table<Text, Banquet> = store.Table(),
  pub preparations: store.Table<Text, Preparation, store.InMemory, PreparationIndexes> =
    store.Table(),
  pub batches: store.Table<Text, Batch, store.InMemory, BatchIndexes> = store.Table(),

  // By a name's `spelling.name_key`, what a chef last wrote under it. That outlasts the
  // preparation, and is the note and batch size that "Reuse" offers.
  pub last_written: store.Table<Text, Version> = store.Table(),

  // By a base's id, its lost portions. They aren't in its row, since only a chef changes that.
  pub lost: store.Table<Text, Size> = store.Table(),

  // By the banquet's id, and then the entry's.
  pub history: store.Table<(Text, Text), Entry, store.InMemory, EntryIndexes> = store.Table(),
}

pub State is store.Tables

// How many of a preparation's batches are claimed or made.
pub fn State.started(self, preparation_id: Str) -> Size {
  // It counts this preparation's batches and no others. The store stops counting at 2^50.
  spec counted = @batches.rows_with(it => it.preparation, preparation_id)
  claim every id: Text {
    counted.has(id) == (@batches.row(id)?.preparation_id == preparation_id)
  }

  claim result == min(counted.size(), 1 << 50)

  @batches.count_by(it => it.preparation, preparation_id)
}

pub fn State.lost_portions(self, preparation_id: Str) -> Size { @lost.get(preparation_id) else 0 }

pub fn State.doubt(self, batch: Batch, banquet: Banquet) -> Doubt? {
  claim (result is none)
    == if batch.made_at is none {
      @disabled.row(batch.cook_id) is none
    } else {
      batch.postponements == banquet.postponements
    }

  if batch.made_at is none {
    if @disabled.has(batch.cook_id) { return :cook_disabled }
  } else if batch.postponements != banquet.postponements {
    return :put_off(banquet.postponements)
  }

  none
}

// How many of a preparation's batches are to check.
pub fn State.to_check(self, preparation_id: Str, banquet: Banquet) -> Int {
  batches = @batches.all_with_key(it => it.preparation, preparation_id).values()
  batches.count(batch => @doubt(batch, banquet) is not none)
}

pub fn State.preparation_of(self, batch: Batch) -> Preparation {
  @preparations.get(batch.preparation_id)
    else panic("a preparation that has batches is never removed")
}

pub fn State.banquet_of(self, batch: Batch) -> Banquet {
  @banquets.get(@preparation_of(batch).banquet_id) else panic("no banquet is ever deleted")
}

pub const database = saved_state.Database<State>.new()

// Users sign in with an email address that they've shown is theirs. Their session is in a cookie.
pub const store_options: saved_state.Options = saved_state.Options {
  members: members.Options {
    token_transport: :cookie,
    names: :confirmed_emails,
    // So that a chef who leaves can be removed by another.
    top_role: Role.chef.rank(),
  },
}

pub State is saved_state.Stored {
  keeps_members = true
  keeps_jobs = true
  staff_role = Role.chef.rank()  // The lowest rank for an export that takes `Staff`.

  // This runs after every change, whichever mutation or job made it. If a rule is broken, nothing
  // is saved. A `proved require` shows that no mutation can break it.
  fn rules(before: State, after: State, edit tx: saved_state.Tx) {
    // A new table won't compile until it's listed here, so that its rules aren't forgotten.
    State {
      names: _,
      inviters: _,
      disabled: _,
      banquets: _,
      preparations: _,
      batches: _,
      last_written: _,
      lost: _,
      history: _,
    } = after

    // ## People's names

    only_chefs_name_others = tx.keeps_rule(
      "only a chef can set someone else's name",
      changes.only_chefs_name_others(before, after, tx),
    )
    proved require only_chefs_name_others

    new_names_are_free = tx.keeps_rule(
      "nobody takes a name that another account has",
      changes.new_names_are_free(before, after),
    )
    proved require new_names_are_free

    // ## Batches

    claims_are_own = tx.keeps_rule(
      "a batch stays in the name of the cook or chef who claimed it",
      changes.claims_are_own(before, after, tx),
    )
    proved require claims_are_own

    only_chefs_change_others_batches = tx.keeps_rule(
      "only its cook or a chef changes a batch",
      changes.only_chefs_change_others_batches(before, after, tx),
    )
    proved require only_chefs_change_others_batches

    claims_are_needed = tx.keeps_rule(
      "nobody claims a batch that isn't needed",
      changes.claims_are_needed(before, after),
    )
    proved require claims_are_needed

    claims_are_in_time = tx.keeps_rule(
      "nobody claims a batch for a banquet that's canceled or over",
      changes.claims_are_in_time(before, after, tx),
    )
    proved require claims_are_in_time

    counts_leave_batches_alone = tx.keeps_rule(
      "a change to a count never erases a claim",
      changes.counts_leave_batches_alone(before, after),
    )
    proved require counts_leave_batches_alone

    recipes_leave_batches_alone = tx.keeps_rule(
      "a change to a preparation never touches a batch",
      changes.recipes_leave_batches_alone(before, after),
    )
    proved require recipes_leave_batches_alone

    only_chefs_say_still_good = tx.keeps_rule(
      "only a chef says that a batch is still good, and never for a move that's to come",
      changes.only_chefs_say_still_good(before, after, tx),
    )
    proved require only_chefs_say_still_good

    // ## Lost portions

    losses_need_batches = tx.keeps_rule(
      "a preparation that has no batches has no lost portions",
      changes.losses_need_batches(before, after),
    )
    proved require losses_need_batches

    losses_are_accounted_for = tx.keeps_rule(
      "portions are only lost with a made batch, and stay until a chef clears them on the record",
      changes.losses_are_accounted_for(before, after, tx),
    )
    proved require losses_are_accounted_for

    // ## Preparations

    only_chefs_change_preparations = tx.keeps_rule(
      "only a chef changes a preparation",
      changes.only_chefs_change_preparations(before, after, tx),
    )
    proved require only_chefs_change_preparations

    started_preparations_stay = tx.keeps_rule(
      "a preparation that has batches keeps its size and stays on the list",
      changes.started_preparations_stay(before, after),
    )
    proved require started_preparations_stay

    closed_lists_stay = tx.keeps_rule(
      "only an open banquet's preparations change",
      changes.closed_lists_stay(before, after, tx),
    )
    proved require closed_lists_stay

    lists_have_no_loops = tx.keeps_rule(
      "no preparation goes into itself, directly or through others",
      changes.lists_have_no_loops(before, after),
    )
    proved require lists_have_no_loops

    // ## Banquets

    only_planners_change_banquets = tx.keeps_rule(
      "only a coordinator or a chef changes a banquet",
      changes.only_planners_change_banquets(before, after, tx),
    )
    proved require only_planners_change_banquets

    banquets_stay =
      tx.keeps_rule("no banquet is ever deleted", changes.banquets_stay(before, after))
    proved require banquets_stay

    closed_banquets_stay = tx.keeps_rule(
      "a banquet that's canceled or over stays as it is, unless it's restored in time",
      changes.closed_banquets_stay(before, after, tx),
    )
    proved require closed_banquets_stay

    dates_are_ahead = tx.keeps_rule(
      "no banquet is given a date that's over",
      changes.dates_are_ahead(before, after, tx),
    )
    proved require dates_are_ahead

    postponements_are_counted = tx.keeps_rule(
      "a banquet counts each move to a later date, and nothing else",
      changes.postponements_are_counted(before, after),
    )
    proved require postponements_are_counted

    menus_with_guests_stay = tx.keeps_rule(
      "a menu that has guests isn't removed",
      changes.menus_with_guests_stay(before, after),
    )
    proved require menus_with_guests_stay

    // ## The history

    changes_are_recorded =
      tx.keeps_rule("every change is in the history", changes.changes_are_recorded(before, after))
    proved require changes_are_recorded

    history_is_never_rewritten = tx.keeps_rule(
      "the history is never rewritten, or written in someone else's name",
      changes.history_is_never_rewritten(before, after, tx),
    )
    proved require history_is_never_rewritten

    batches_are_accounted_for = tx.keeps_rule(
      "a batch only comes, changes or goes as the history says",
      changes.batches_are_accounted_for(before, after),
    )
    proved require batches_are_accounted_for

    details_are_accounted_for = tx.keeps_rule(
      "the history says so if a banquet is edited, moved, canceled or restored",
      changes.details_are_accounted_for(before, after),
    )
    proved require details_are_accounted_for

    renames_are_accounted_for = tx.keeps_rule(
      "the history gives both names of a preparation that's renamed",
      changes.renames_are_accounted_for(before, after),
    )
    proved require renames_are_accounted_for
  }
}
