// The kitchen that most scenes start from, and short ways to do things in it.
import calls { Edit, ExportCall, Seen }
import test_tabs { BrowserTab, css }
import time
import server/scenarios { TestClient }
import ../share/demand { Line, Menu }
import ../share/recipe_form { BatchUse, MenuUse, RecipeForm }
import ../share/values { BatchSize, Guests, Name, PerBatch, PerGuest }
import ./account { signed_in }
import ./banquets
import ./batches { Stage }
import ./board { Board }
import ./history { ListedEntry }
import ./menus
import ./people { id_of, invited }
import ./preparations
import ./templates

// Scenes start on March 1.
pub fn march(day: Int) -> time.Date { time.Date.of(2027, 3, day) else panic("no such day") }

// Cora is the coordinator, Bo and Cy are cooks, and `id` is their banquet's.
pub data Kitchen { chef: TestClient, cora: TestClient, bo: TestClient, cy: TestClient, id: Text }

// A gala on March 6, with 50 guests for beef and 22 for fish.
pub fn gala() -> Kitchen {
  k = beef_for_fifty("Gala", march(6))
  k.cora.send(Server.menus.add(k.id, "Fish", 22))
  k
}

// A dinner tomorrow, whose 50 guests for beef need three batches of jus.
pub fn dinner() -> Kitchen {
  k = beef_for_fifty("Dinner", march(2))
  k.add_preparation("Jus", 20, [1])
  k
}

// The same dinner, with 30 guests for fish who need two batches of soup. Three batches of jus and
// two of soup take 85 portions of stock, which is three batches.
pub fn dinner_with_stock() -> Kitchen {
  k = dinner()
  k.cora.send(Server.menus.add(k.id, "Fish", 30))
  k.add_preparation("Soup", 25, [0, 1])
  k.add_base("Stock", 40, [("Jus", 15), ("Soup", 20)])
  k
}

fn beef_for_fifty(name: Name, date: time.Date) -> Kitchen {
  (cora, _) = invited("cora", :coordinator)
  id = cora.send(Server.banquets.add(banquets.Details { name, date }))
  cora.send(Server.menus.add(id, "Beef", 50))
  Kitchen { chef: signed_in("admin"), cora, bo: invited("bo").0, cy: invited("cy").0, id }
}

// ## Banquets

// These three return the same people, at work on a new banquet. This one has 10 guests for beef.
pub fn Kitchen.on_empty_banquet(self) -> Kitchen {
  id = @cora.send(Server.banquets.add(banquets.Details { name: "Ball", date: march(9) }))
  @cora.send(Server.menus.add(id, "Beef", 10))
  Kitchen { ..self, id }
}

pub fn Kitchen.on_copy(self) -> Kitchen {
  details = banquets.Details { name: "Ball", date: march(9) }
  Kitchen { ..self, id: @chef.send(Server.templates.copy_banquet(@id, details)) }
}

// The sample's counts are 84, 46, 18 and 9.
pub fn Kitchen.on_sample(self) -> Kitchen {
  Kitchen { ..self, id: @chef.send(Server.templates.add_sample()) }
}

pub fn Kitchen.board(self) -> Board { @chef.send(Server.board.get(@id)) }

// The newest comes first.
pub fn Kitchen.entries(self) -> List<ListedEntry> {
  @bo.send(Server.history.list(@id, false, none)).entries
}

// Moves the banquet later, or earlier if `days` is below zero.
pub fn Kitchen.move_by(self, days: Int) {
  saved = @board().details
  date = saved.date.plus_days(days) else panic("no such day")
  _ = @cora.send(Server.banquets.update(@id, Edit.of(saved, banquets.Details { ..saved, date })))
}

pub fn Kitchen.set_canceled(self, person: TestClient, is_canceled: Bool) {
  person.send(Server.banquets.set_canceled(@id, Seen.of(@board().details), is_canceled))
}

// ## Menus and counts

pub fn Kitchen.menu(self, name: Str) -> Menu {
  @board().menus.first_where(menu => menu.name == name) else panic("no such menu")
}

pub fn Kitchen.menu_names(self) -> List<Text> { @board().menus.map(menu => Text(menu.name)) }
pub fn Kitchen.guests(self) -> List<Int> { @board().menus.map(menu => Int(menu.guests)) }

// An edit that starts from the counts as they are now.
pub fn Kitchen.counts_edit(self, guests: [Guests]) -> Edit<menus.Counts> {
  saved = @board().counts
  var typed = copy saved
  for i, count in guests { typed.menus[i].guests = count }
  Edit.of(saved, typed)
}

pub fn Kitchen.set_counts(self, guests: [Guests]) {
  _ = @cora.send(Server.menus.set_counts(@id, @counts_edit(guests)))
}

// Removes a menu without agreeing to take any preparation off with it.
pub fn Kitchen.remove_menu(self, person: TestClient, name: Str) {
  person.send(Server.menus.remove(@id, Seen.of(@menu(name))))
}

// The call that a chef would make on agreeing to take off what goes with the menu.
pub fn Kitchen.agreeing_to_remove(self, name: Str) -> ExportCall<()> {
  menu = @menu(name)
  going = @chef.send(Server.menus.preparations_to_agree(@id, menu.id))
  Server.menus.remove(@id, Seen.of(menu), going)
}

// ## Preparations

// `per_guest` has the portions for each menu in turn, or 0 for a menu that doesn't use it.
pub fn Kitchen.add_preparation(self, name: Name, batch_size: BatchSize, per_guest: [Int]) {
  var uses = List<MenuUse>()
  for i, menu in @board().menus {
    portions = PerGuest.of(per_guest[i]) else continue
    uses.push(MenuUse { menu_id: menu.id, is_used: true, portions })
  }

  @chef.send(Server.preparations.add(@id, RecipeForm { name, batch_size, uses }))
}

// `users` names the preparations that use it, each with the portions that one batch takes.
pub fn Kitchen.add_base(self, name: Name, batch_size: BatchSize, users: [(Text, PerBatch)]) {
  ticked = users.map(((user, portions)) => BatchUse { preparation_id: @line(user).id, portions })
  @chef.send(Server.preparations.add(@id, RecipeForm { name, batch_size, uses: [], users: ticked }))
}

// The call that makes one preparation go into another, or changes the amount.
pub fn Kitchen.linking(self, base: Str, user: Str, portions: PerBatch) -> ExportCall<RecipeForm> {
  (line, listed) = (@line(base), @board().menus)
  var linked = copy line.recipe
  linked.per_batch[@line(user).id] = portions
  change = Edit.of(RecipeForm(line.recipe, listed), RecipeForm(linked, listed))
  Server.preparations.update(line.id, change)
}

pub fn Kitchen.remove_preparation(self, name: Str) {
  line = @line(name)
  @chef.send(Server.preparations.remove(line.id, Seen.of(line.recipe)))
}

pub fn Kitchen.line(self, name: Str) -> Line {
  @board().lines.first_where(line => line.recipe.name == name) else panic("no such preparation")
}

pub fn Kitchen.preparation_names(self) -> List<Text> {
  @board().lines.map(line => Text(line.recipe.name))
}

// The portions that are wanted of each preparation.
pub fn Kitchen.portions(self) -> List<Int> {
  Board { lines, menus: listed, .. } = @board()
  demand.needs(lines, listed).map(need => Int(need.portions))
}

pub fn Kitchen.edit_preparation(self, name: Str, make_edit: fn(edit RecipeForm)) {
  line = @line(name)
  saved = RecipeForm(line.recipe, @board().menus)
  var typed = copy saved
  make_edit(edit typed)
  _ = @chef.send(Server.preparations.update(line.id, Edit.of(saved, typed)))
}

// ## Batches

pub fn Kitchen.claiming(self, name: Str) -> ExportCall<()> {
  line = @line(name)
  Server.batches.claim_one(line.id, Seen.of(line.recipe))
}

pub fn Kitchen.claim_three(self, cook: TestClient, name: Str) {
  for _ in 0..3 { cook.send(@claiming(name)) }
}

// The cook of each batch, by preparation and then from the oldest.
pub fn Kitchen.cooks(self) -> List<Text> { @board().batches.map(batch => batch.cook) }

// `at` counts the batches in that order too, here and below.
pub fn Kitchen.stage(self, at: Int) -> Stage { @board().batches[at].stage }

pub fn Kitchen.mark_made(self, person: TestClient, at: Int, is_made: Bool = true) {
  person.send(Server.batches.set_made(@stage(at).id, is_made))
}

// Throws the batch out, or gives it back if it isn't made.
pub fn Kitchen.remove_batch(self, person: TestClient, at: Int) {
  person.send(Server.batches.remove(Seen.of(@stage(at))))
}

// The call that "Still good" would make from a screen that was drawn just now.
pub fn Kitchen.still_good(self, at: Int) -> ExportCall<()> {
  Server.batches.mark_still_good(@stage(at).id, Seen.of(@board().batches[at].doubt))
}

// ## People and their screens

pub fn Kitchen.set_disabled(self, name: Str, is_disabled: Bool) {
  @chef.send(Server.people.set_disabled(id_of(@chef, name), is_disabled))
}

pub fn Kitchen.open(self, person: TestClient, tab: Str = "prep") -> BrowserTab {
  person.open_tab("/banquets/{@id}?tab={tab}")
}

// The chef's screen, with the form for a new preparation open.
pub fn Kitchen.open_new_preparation(self) -> BrowserTab {
  tab = @open(@chef)
  tab.click("Add preparation")
  tab
}

// The texts of the parts of one preparation's card that match a selector.
pub fn on_card(tab: BrowserTab, name: Str, parts: Str) -> List<Text> {
  tab.texts(css("article[aria-label='{name}'] :is({parts})"))
}
