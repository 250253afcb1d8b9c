// The chef's preparations: what one batch makes, and the menus and preparations that use it.
import calls { Edit, Seen }
import server/backend { Now, Tx, User }
import ../share/demand { Recipe }
import ../share/events { Event }
import ../share/recipe_form { RecipeForm }
import ../share/spelling
import ../share/values { Name }
import ./access
import ./history
import ./lists
import ./reuse
import ./roles
import ./state { Banquet, Preparation, State }

export mutation add(user: User, edit db: State, edit tx: Tx, banquet_id: Text, typed: RecipeForm) {
  banquet = access.banquet_to_change(db, user, tx.now, banquet_id, :prepare)
  (id, recipe) = (tx.new_id(), checked_recipe(db, typed, banquet_id, banquet))
  check_name_is_free(db, banquet_id, id, recipe.name)
  origin = reuse.record_writing(edit db, recipe, id)
  db.preparations.insert(id, Preparation { banquet_id, recipe, origin })
  history.record(edit db, edit tx, banquet_id, :preparation_added(typed.name))
  lists.check(db, banquet_id, banquet.menus)
}

// `agreed_batches` is how many the chef has agreed to count under a new name.
export mutation update(
  user: User,
  edit db: State,
  edit tx: Tx,
  id: Text,
  change: Edit<RecipeForm>,
  agreed_batches: Int = 0,
) -> RecipeForm {
  // The rules wouldn't stop an edit that changed nothing from giving a batch back.
  claim identical(db.batches, old db.batches)

  // No batch comes to count as something else without the chef's say.
  claim if succeeds and (old db).started(id) > 0 and agreed_batches != (old db).started(id) {
    (old db).preparations.row(id) is some(earlier)
      and db.preparations.row(id) is some(later)
      and spelling.are_same(earlier.recipe.name, later.recipe.name)
  }

  (saved, banquet) = access.preparation_to_change(db, user, tx.now, id, :prepare)
  shown = RecipeForm(saved.recipe, banquet.menus)
  recipe = checked_recipe(db, change.over(shown), saved.banquet_id, banquet)
  check_name_is_free(db, saved.banquet_id, id, recipe.name)
  check_batches_keep_size(db, id, saved.recipe, recipe)
  check_rename_is_agreed(db, id, saved.recipe, recipe, agreed_batches)

  // The saved recipe may still name something that has gone, and dropping that isn't an edit.
  was = without_removed(db, shown.recipe(), saved.banquet_id, banquet)
  if recipe != was {
    difference = Difference(was, recipe)
    var origin = copy saved.origin
    if difference.is_writing() { origin = reuse.record_writing(edit db, recipe, tx.new_id()) }
    db.preparations.put(id, Preparation { ..saved, recipe, origin })
    record_edit(edit db, edit tx, saved, recipe.name, difference)
    lists.check(db, saved.banquet_id, banquet.menus)
  }

  RecipeForm(recipe, banquet.menus)
}

// Which parts of a recipe an edit has changed. Its version is its note and its batch size, and its
// uses are the menus and preparations that take portions of it.
data Difference { in_name: Bool, in_version: Bool, in_uses: Bool }

fn Difference.new(before: Recipe, after: Recipe) -> Difference {
  Difference {
    in_name: after.name != before.name,
    in_version: after.note != before.note or after.batch_size != before.batch_size,
    in_uses: after.per_guest != before.per_guest or after.per_batch != before.per_batch,
  }
}

// The uses belong to one banquet, so changing only those mustn't displace what "Reuse" offers.
fn Difference.is_writing(self) -> Bool { @in_name or @in_version }

// A rename has an entry of its own, and the rest of the edit shares one.
fn record_edit(edit db: State, edit tx: Tx, saved: Preparation, name: Str, difference: Difference) {
  if difference.in_name {
    renaming = Event.preparation_renamed(saved.recipe.name, name)
    history.record(edit db, edit tx, saved.banquet_id, renaming)
  }

  if difference.in_version {
    history.record(edit db, edit tx, saved.banquet_id, :preparation_changed(name))
  } else if difference.in_uses {
    history.record(edit db, edit tx, saved.banquet_id, :portions_changed(name))
  }
}

fn check_batches_keep_size(db: State, id: Str, saved: Recipe, typed: Recipe) {
  if typed.batch_size != saved.batch_size and db.started(id) > 0 {
    size = saved.batch_size
    fail calls.invalid("Batches of {size} have been claimed, so their size can't change.")
  }
}

fn check_rename_is_agreed(db: State, id: Str, saved: Recipe, typed: Recipe, agreed_batches: Int) {
  renamed = renamed_batches(db, id, saved.name, typed.name)
  if renamed > 0 and renamed != agreed_batches {
    fail calls.invalid(
      "The batches of {saved.name} have just changed. Save again to see how many there are."
    )
  }
}

// How many batches the chef has to agree to, before a preparation can be given this name.
export query batches_to_agree(user: User, db: State, now: Now, id: Text, name: Name) -> Int {
  (saved, _) = access.preparation_to_change(db, user, now, id, :prepare)
  renamed_batches(db, id, saved.recipe.name, name)
}

fn renamed_batches(db: State, id: Str, old_name: Str, new_name: Str) -> Int {
  if spelling.are_same(old_name, new_name) { 0 } else { db.started(id) }
}

export mutation remove(user: User, edit db: State, edit tx: Tx, id: Text, seen: Seen<Recipe>) {
  (saved, _) = access.preparation_to_change(db, user, tx.now, id, :prepare)
  seen.check_unchanged(saved.recipe)
  if db.started(id) > 0 {
    fail calls.invalid(
      "{saved.recipe.name} has batches claimed or made, so it has to stay on the list."
    )
  }

  db.preparations.remove(id)
  history.record(edit db, edit tx, saved.banquet_id, :preparation_removed(saved.recipe.name))
}

// A chef's word that the lost portions needn't be made again.
export mutation clear_lost(user: User, edit db: State, edit tx: Tx, id: Text, seen: Seen<Size>) {
  claim succeeds
    == (roles.with_rank(user.role) is :chef
      and (old db).preparations.row(id) is some(base)
      and (old db).banquets.row(base.banquet_id)?.status(tx.now) == :open
      and seen.value == (old db).lost_portions(id))
  claim if succeeds {
    db.lost_portions(id) == 0 and db.lost.differs_only_at((old db).lost, id)
  }

  (saved, _) = access.preparation_to_change(db, user, tx.now, id, :prepare)
  (name, lost) = (saved.recipe.name, db.lost_portions(id))
  seen.check_unchanged(lost, message: "The lost portions of {name} have just changed. Look again.")
  if lost == 0 { return }
  db.lost.remove(id)
  history.record(edit db, edit tx, saved.banquet_id, :lost_cleared(name, lost))
}

fn checked_recipe(db: State, typed: RecipeForm, banquet_id: Str, banquet: Banquet) -> Recipe {
  recipe = without_removed(db, typed.recipe(), banquet_id, banquet)
  if recipe.per_guest.is_empty() and recipe.per_batch.is_empty() {
    fail calls.invalid("Tick at least one menu or preparation that uses it.")
  }

  recipe
}

// A menu or a preparation may have been removed while the chef was typing. It had no guests or
// batches, so it's just left out.
fn without_removed(db: State, take recipe: Recipe, banquet_id: Str, banquet: Banquet) -> Recipe {
  recipe.per_guest.retain((menu_id, _) => banquet.menus.any(menu => menu.id == menu_id))
  recipe.per_batch.retain((id, _) => db.preparations.get(id)?.banquet_id == banquet_id)
  recipe
}

fn check_name_is_free(db: State, banquet_id: Str, id: Str, name: Str) {
  name_key = spelling.name_key(name)

  // An earlier release may have saved two that now count as the same, and each can keep its name.
  if db.preparations.get(id) is some(saved) and spelling.name_key(saved.recipe.name) == name_key {
    return
  }

  for line in lists.lines_of(db, banquet_id) {
    if line.id != id and spelling.name_key(line.recipe.name) == name_key {
      fail calls.invalid("{line.recipe.name} is already on the list. Tick more menus on that one.")
    }
  }
}
