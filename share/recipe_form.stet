// A recipe as the chef types it, with a row to tick for each of the banquet's menus.
import ./demand { Menu, Recipe }
import ./values { BatchSize, Name, Note, PerBatch, PerGuest }

pub data MenuUse { key menu_id: Text, is_used: Bool = false, portions: PerGuest = 1 }
pub data BatchUse { key preparation_id: Text, portions: PerBatch }

// `users` has only the preparations that are ticked, so that another chef who adds one to the list
// doesn't change this form.
pub data RecipeForm {
  name: Name,
  note: Note = "",
  batch_size: BatchSize,
  uses: List<MenuUse>,
  users: List<BatchUse> = [],
}

pub fn RecipeForm.new(recipe: Recipe, menus: [Menu]) -> RecipeForm {
  uses = menus.map(menu => match recipe.per_guest.get(menu.id) {
    some(portions) => MenuUse { menu_id: menu.id, is_used: true, portions }
    none => MenuUse { menu_id: menu.id }
  })

  users = recipe.per_batch
    .map((preparation_id, portions) => BatchUse { preparation_id, portions })
    .sorted_by(user => user.preparation_id[..])
  RecipeForm { name: recipe.name, note: recipe.note, batch_size: recipe.batch_size, uses, users }
}

pub fn RecipeForm.recipe(self) -> Recipe {
  per_guest = Map.of(@uses.filter(use => use.is_used), use => (use.menu_id, use.portions))
  per_batch = Map.of(@users, user => (user.preparation_id, user.portions))
  Recipe { name: @name, note: @note, batch_size: @batch_size, per_guest, per_batch }
}
