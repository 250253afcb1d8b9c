// The chef's preparations: what one batch makes, and the menus and preparations that use it.
import calls { Edit, Seen }
import server/backend { Now, Tx, User }
import ../share/demand { Recipe }
import ../share/spelling
import ../share/recipe_form { RecipeForm }
import ../share/values { Name }
import ./access
import ./history
import ./lists
import ./reuse
import ./roles
import ./state { Banquet, Origin, Preparation, State }

export mutation add(user: User, edit db: State, edit tx: Tx, banquet_id: Text, typed: RecipeForm) {
  banquet = access.banquet_to_change(db, user, tx.now, banquet_id, :prepare)
  (id, recipe) = (tx.new_id(), checked_recipe(db, typed, banquet_id, banquet))
  check_name_is_free(db, banquet_id, id, recipe.name)
  db.preparations.insert(id, Preparation { banquet_id, recipe, origin: :written(id) })
  reuse.remember(edit db, recipe)
  history.record(edit db, edit tx, banquet_id, :preparation_added(typed.name))
  lists.check(db, banquet_id, banquet.menus)
}

// `agreed_batches` is how many the chef has agreed to count under a new name.
export mutation update(
  user: User,
  edit db: State,
  edit tx: Tx,
  id: Text,
  change: Edit<RecipeForm>,
  agreed_batches: Int = 0,
) -> RecipeForm {
  // The rules wouldn't stop an edit that changed nothing from giving a batch back.
  claim identical(db.batches, old db.batches)

  // No batch comes to count as something else without the chef's say.
  claim if succeeds and (old db).started(id) > 0 and agreed_batches != (old db).started(id) {
    (old db).preparations.row(id) is some(earlier)
      and db.preparations.row(id) is some(later)
      and spelling.are_same(earlier.recipe.name, later.recipe.name)
  }

  (saved, banquet) = access.preparation_to_change(db, user, tx.now, id, :prepare)
  shown = RecipeForm(saved.recipe, banquet.menus)
  recipe = checked_recipe(db, change.over(shown), saved.banquet_id, banquet)
  check_name_is_free(db, saved.banquet_id, id, recipe.name)
  if recipe.batch_size != saved.recipe.batch_size and db.started(id) > 0 {
    size = saved.recipe.batch_size
    fail calls.invalid("Batches of {size} have been claimed, so their size can't change.")
  }

  old_name = saved.recipe.name
  renamed = renamed_batches(db, id, old_name, recipe.name)
  if renamed > 0 and renamed != agreed_batches {
    fail calls.invalid(
      "The batches of {old_name} have just changed. Save again to see how many there are."
    )
  }

  // The saved recipe may still name something that has gone, and dropping that isn't an edit.
  was = without_removed(db, shown.recipe(), saved.banquet_id, banquet)
  if recipe != was {
    is_rewritten = (Recipe { ..recipe, per_guest: was.per_guest, per_batch: was.per_batch }) != was
    origin = if is_rewritten { Origin.written(tx.new_id()) } else { saved.origin }
    db.preparations.put(id, Preparation { ..saved, recipe, origin })
    if is_rewritten { reuse.remember(edit db, recipe) }
    if recipe.name != old_name {
      history.record(
        edit db,
        edit tx,
        saved.banquet_id,
        :preparation_renamed(old_name, recipe.name),
      )
    }

    if recipe.note != saved.recipe.note or recipe.batch_size != saved.recipe.batch_size {
      history.record(edit db, edit tx, saved.banquet_id, :preparation_changed(recipe.name))
    } else if recipe.per_guest != was.per_guest or recipe.per_batch != was.per_batch {
      history.record(edit db, edit tx, saved.banquet_id, :portions_changed(recipe.name))
    }

    lists.check(db, saved.banquet_id, banquet.menus)
  }

  RecipeForm(recipe, banquet.menus)
}

// How many batches the chef has to agree to, before a preparation can be given this name.
export query batches_to_agree(user: User, db: State, now: Now, id: Text, name: Name) -> Int {
  (saved, _) = access.preparation_to_change(db, user, now, id, :prepare)
  renamed_batches(db, id, saved.recipe.name, name)
}

fn renamed_batches(db: State, id: Str, old_name: Str, new_name: Str) -> Int {
  if spelling.are_same(old_name, new_name) { 0 } else { db.started(id) }
}

export mutation remove(user: User, edit db: State, edit tx: Tx, id: Text, seen: Seen<Recipe>) {
  (saved, _) = access.preparation_to_change(db, user, tx.now, id, :prepare)
  seen.check_unchanged(saved.recipe)
  if db.started(id) > 0 {
    fail calls.invalid(
      "{saved.recipe.name} has batches claimed or made, so it has to stay on the list."
    )
  }

  db.preparations.remove(id)
  history.record(edit db, edit tx, saved.banquet_id, :preparation_removed(saved.recipe.name))
}

// A chef's word that the lost portions needn't be made again.
export mutation clear_lost(user: User, edit db: State, edit tx: Tx, id: Text, seen: Seen<Size>) {
  claim succeeds
    == (roles.with_rank(user.role) is :chef
      and (old db).preparations.row(id) is some(base)
      and (old db).banquets.row(base.banquet_id)?.status(tx.now) == :open
      and seen.value == (old db).lost_portions(id))
  claim if succeeds {
    db.lost_portions(id) == 0 and db.lost.differs_only_at((old db).lost, id)
  }

  (saved, _) = access.preparation_to_change(db, user, tx.now, id, :prepare)
  (name, lost) = (saved.recipe.name, db.lost_portions(id))
  seen.check_unchanged(lost, message: "The lost portions of {name} have just changed. Look again.")
  if lost == 0 { return }
  db.lost.remove(id)
  history.record(edit db, edit tx, saved.banquet_id, :lost_cleared(name, lost))
}

fn checked_recipe(db: State, typed: RecipeForm, banquet_id: Str, banquet: Banquet) -> Recipe {
  recipe = without_removed(db, typed.recipe(), banquet_id, banquet)
  if recipe.per_guest.is_empty() and recipe.per_batch.is_empty() {
    fail calls.invalid("Tick at least one menu or preparation that uses it.")
  }

  recipe
}

// A menu or a preparation may have been removed while the chef was typing. It had no guests or
// batches, so it's just left out.
fn without_removed(db: State, take recipe: Recipe, banquet_id: Str, banquet: Banquet) -> Recipe {
  recipe.per_guest.retain((menu_id, _) => banquet.menus.any(menu => menu.id == menu_id))
  recipe.per_batch.retain((id, _) => db.preparations.get(id)?.banquet_id == banquet_id)
  recipe
}

fn check_name_is_free(db: State, banquet_id: Str, id: Str, name: Str) {
  name_key = spelling.name_key(name)

  // An earlier release may have saved two that now count as the same, and each can keep its name.
  if db.preparations.get(id) is some(saved) and spelling.name_key(saved.recipe.name) == name_key {
    return
  }

  for line in lists.lines_of(db, banquet_id) {
    if line.id != id and spelling.name_key(line.recipe.name) == name_key {
      fail calls.invalid("{line.recipe.name} is already on the list. Tick more menus on that one.")
    }
  }
}
