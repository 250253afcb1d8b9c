// The chef's forms, which add a preparation and edit one.
import calls
import editing { Draft }
import form_state
import widgets/dialog { Dialog }
import ../../share/demand { Line, Menu }
import ../../share/recipe_form { BatchUse, MenuUse, RecipeForm }
import ../../src/preparations
import ./layout { Field }
import ./prep_words
import ./recipe_picker { RecipePicker }

pub view NewPreparationDialog(banquet_id: Text, menus: List<Menu>, lines: List<Line>, on.close) {
  var draft = Draft<RecipeForm>.blank()
    .preset((edit new) => new.uses.set(menus.map(menu => MenuUse { menu_id: menu.id })))

  // Once the chef has begun, the preset no longer follows the banquet's menus.
  task add_new_menus {
    restart on menus

    for menu in menus {
      if @draft.uses.any(use => use.menu_id.value() == menu.id) { continue }
      @draft.uses.push(Draft.of(MenuUse { menu_id: menu.id }))
    }
  }

  <Dialog aria-label="New preparation" on.close={on.close()}>
    <form
      edits={edit @draft}
      key={banquet_id}
      on.submit={
        drop_removed(edit @draft, menus, lines)
        await Server.preparations.add(banquet_id, form)
        on.close()
      }
    >
      <h2>"New preparation"</h2>
      <RecipePicker
        listed={lines.map(line => Text(line.recipe.name))}
        on.pick={
          @draft.name.set(value.name)
          @draft.batch_size.set(value.batch_size)
          @draft.note.set(value.note)
        }
      />
      <RecipeFields recipe={edit @draft} menus={menus} others={lines}/>
      <footer>
        <button type="button" on.click={on.close()}>"Cancel"</button>
        <button class="primary">"Add to the list"</button>
      </footer>
    </form>
  </Dialog>
}

pub view PreparationDialog(line: Line, menus: List<Menu>, lines: List<Line>, on.close) {
  var draft = Draft.of(RecipeForm(line.recipe, menus))
  live decision = calls.deciding_on(line.recipe)

  fn save(change: calls.Edit<RecipeForm>) {
    new_name = form_state.typed(change).name
    batches = if new_name == line.recipe.name {
      0
    } else {
      await Server.preparations.batches_to_agree(line.id, new_name)
    }

    if batches > 0 {
      question = prep_words.renaming(batches, line.recipe.name, new_name)
      if not await dialog.confirm(question, accept: "Rename", decline: "Go back") { return }
    }

    await Server.preparations.update(line.id, change, batches)
    on.close()
  }

  <Dialog aria-label="Edit preparation" on.close={on.close()}>
    <form
      edits={edit @draft}
      key={line.id}
      on.submit={
        drop_removed(edit @draft, menus, lines)
        await save(form)
      }
    >
      <h2>"Edit preparation"</h2>
      <RecipeFields
        recipe={edit @draft}
        menus={menus}
        others={lines.filter(it => it.id != line.id)}
      />
      if line.started > 0 {
        <p class="muted">"While it has batches, it stays on the list and keeps its batch size."</p>
      }
      <footer>
        <button
          disabled={line.started > 0}
          type="button"
          class="ghost danger remove"
          on.click={
            question = "Take {line.recipe.name} off the list?"
            if await dialog.confirm(question, accept: "Take it off", is_destructive: true) {
              await Server.preparations.remove(line.id, @decision.seen)
            }
          }
        >
          "Remove"
        </button>
        <button type="button" on.click={on.close()}>"Cancel"</button>
        <button class="primary">"Save"</button>
      </footer>
    </form>
  </Dialog>
}

// A number that doesn't fit stops the form even if it isn't shown, so none may be left out of
// sight.
fn drop_removed(edit recipe: Draft<RecipeForm>, menus: [Menu], lines: [Line]) {
  recipe.uses.retain(use => menus.any(menu => use.menu_id.value() == menu.id))
  recipe.users.retain(user => lines.any(line => user.preparation_id.value() == line.id))
}

fn reset_bad_portions(edit use: Draft<MenuUse>) {
  if use.portions.value() is none { use.portions.set(1) }
}

view RecipeFields(edit recipe: Draft<RecipeForm>, menus: List<Menu>, others: List<Line>) {
  <Field label="Name" value={edit @recipe.name} required autocomplete="off"/>
  <Field
    label="Portions that one batch makes"
    inputmode="numeric"
    value={edit @recipe.batch_size}
    required
    autocomplete="off"
  />
  <fieldset class="uses">
    <legend>"Menus that use it"</legend>
    for i, use in @recipe.uses {
      menu = menus.first_where(it => use.menu_id.value() == it.id) else continue
      <div class="use">
        <label>
          <input
            type="checkbox"
            checked={edit @recipe.uses[i].is_used}
            on.change={reset_bad_portions(edit @recipe.uses[i])}
          />
          {menu.name}
        </label>
        if use.is_used.value() == true {
          <label class="input">
            <input
              aria-label="Portions per guest for {menu.name}"
              inputmode="numeric"
              value={edit @recipe.uses[i].portions}
              required
            />
            <span>"per guest"</span>
          </label>
        }
      </div>
    }
  </fieldset>
  if not others.is_empty() {
    <fieldset class="uses">
      <legend>"Preparations that use it"</legend>
      for line in others { <UserRow users={edit @recipe.users} line={line}/> }
    </fieldset>
  }
  <label>"Note for the cooks" <textarea value={edit @recipe.note}></textarea></label>
}

// The portions start out blank, since no guess at them is safe.
view UserRow(edit users: Draft<List<BatchUse>>, line: Line) {
  live position = @users.find_where(user => user.preparation_id.value() == line.id)

  fn tick(is_ticked: Bool) {
    @users.retain(user => user.preparation_id.value() != line.id)
    if is_ticked { @users.add().preparation_id.set(line.id) }
  }

  <div class="user">
    <label>
      <input type="checkbox" checked={@position is not none} on.change={tick(checked)}/>
      {line.recipe.name}
    </label>
    if @position is some(at) {
      <label class="input">
        <input
          aria-label="Portions per batch of {line.recipe.name}"
          inputmode="numeric"
          value={edit @users[at].portions}
          required
        />
        <span>"per batch"</span>
      </label>
    }
  </div>
}
