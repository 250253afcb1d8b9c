// Takes the same steps on the server and on the whiteboard, and compares them after each one.
import calls { CallErrorKind, Edit, Seen }
import server/scenarios { TestClient, kill, start, wait }
import ../share/demand { Menu }
import ../share/effects { Figures }
import ../share/events { Event }
import ../share/recipe_form { MenuUse, RecipeForm }
import ../share/values { PerBatch, PerGuest }
import ./account { signed_in }
import ./banquets { Details }
import ./batches { ListedBatch }
import ./board { Board }
import ./calendar
import ./history
import ./kitchen { march }
import ./main { play }
import ./menus
import ./my_batches
import ./people { invited }
import ./preparations
import ./state { Status }
import ./templates
import ./whiteboard { Action, Dish, Few, Person, Sheet, Typed }

with scenarios

// `clients` is in the order of `Person.all`, and `ids` has the server's id for each sheet.
// The whiteboard has only first names, and everyone's name on the server ends in `surname`.
data Run {
  clients: List<TestClient>,
  ids: List<Text>,
  sheets: List<Sheet>,
  today: Int = 0,
  surname: Text = "",
}

// Two banquets with the same menu ids and the same dishes, since one is a copy, but with different
// counts and batches. So a batch or a menu that's counted for the wrong one changes a figure.
fn two_banquets() -> Run {
  clients = [signed_in("admin"), invited("cora", :coordinator).0, invited("bo").0, invited("cy").0]
  id = clients[1].send(Server.banquets.add(Details { name: "Gala", date: march(1) }))
  var run = Run { clients, ids: [id], sheets: [Sheet { day: 0, log: [(:cora, :banquet_added)] }] }
  opening: List<(Person, Int, Action)> = [
    (:cora, 0, :add_menu(:first, 3)),
    (:cora, 0, :add_menu(:second, 5)),
    (:chef, 0, :add_dish(Typed { word: :first, size: 3, per_guest: [2, 1, 0] })),
    (:chef, 0, :add_dish(Typed { word: :second, size: 2, per_guest: [0, 1, 0] })),
    (:chef, 0, :copy_to(3)),
    (:cora, 1, :count([0, 4, 0])),
    (:bo, 0, :claim_one(0)),
    (:cy, 0, :claim_one(0)),
    (:cy, 0, :claim_one(1)),
    (:bo, 1, :claim_one(1)),
  ]

  for (person, at, action) in opening { expect run.act(person, at, action) is none }
  run
}

fn Run.wait_a_day(edit self) {
  wait(24h)
  @today += 1
}

fn Run.rename_everyone(edit self) {
  earlier = replace(edit @surname, "{@surname} X")
  for person in Person.all {
    renaming: Edit<account.UserName> =
      Edit.of("{person.shown}{earlier}", "{person.shown}{@surname}")
    _ = @clients[Int(person)].send(Server.account.rename(renaming))
  }
}

// Returns how both of them refused it, or none if they both took it.
fn Run.act(edit self, person: Person, at: Int, action: Action) -> CallErrorKind? {
  refusal = @write_up(person, at, action)
  expect @send(person, at, action) == refusal
  refusal
}

fn Run.write_up(edit self, person: Person, at: Int, action: Action) -> CallErrorKind? {
  added = @sheets[at].apply(person, action, @today) catch refusal { return refusal.kind }
  if added is some(sheet) { @sheets.push(sheet) }
  none
}

fn Run.send(edit self, person: Person, at: Int, action: Action) -> CallErrorKind? {
  board = @clients[0].send(Server.board.get(@ids[at]))
  added = send(@clients[Int(person)], board, action) catch e { return e.kind }
  if added is some(id) { @ids.push(id) }
  none
}

// Makes the call that the page would, and returns the new banquet's id for a copy.
fn send(client: TestClient, board: Board, action: Action) -> Text? {
  Board { id, details, lines, counts, .. } = board
  match action {
    :count(guests) => {
      var typed = copy counts
      for i in 0..min(guests.size, typed.menus.size) { typed.menus[i].guests = guests[i] }
      _ = client.send(Server.menus.set_counts(id, Edit.of(counts, typed)))
    }
    :add_menu(word, guests) => client.send(Server.menus.add(id, word.text, guests))
    :rename_menu(at, word) => {
      menu = board.menus[at]
      _ = client.send(Server.menus.rename(id, menu.id, Edit.of(menu.name, word.text)))
    }
    :remove_menu(at) => {
      going = client.send(Server.menus.preparations_to_agree(id, board.menus[at].id))
      client.send(Server.menus.remove(id, Seen.of(board.menus[at]), going))
    }
    :add_dish(typed) => client.send(Server.preparations.add(id, form_of(typed, board.menus)))
    :edit_dish(at, typed) => {
      saved = RecipeForm(lines[at].recipe, board.menus)
      change = Edit.of(saved, RecipeForm { ..form_of(typed, board.menus), users: saved.users })
      _ = client.send(Server.preparations.update(lines[at].id, change, lines[at].started))
    }
    :remove_dish(at) =>
      client.send(Server.preparations.remove(lines[at].id, Seen.of(lines[at].recipe)))
    :link(base, user, portions) => {
      var linked = copy lines[base].recipe
      linked.per_batch.swap_remove(lines[user].id)
      if PerBatch.of(portions) is some(taken) { linked.per_batch[lines[user].id] = taken }
      change = Edit.of(RecipeForm(lines[base].recipe, board.menus), RecipeForm(linked, board.menus))
      _ = client.send(Server.preparations.update(lines[base].id, change))
    }
    :clear_lost(at) =>
      client.send(Server.preparations.clear_lost(lines[at].id, Seen.of(lines[at].lost)))
    :claim_one(at) => client.send(Server.batches.claim_one(lines[at].id, Seen.of(lines[at].recipe)))
    :mark(dish, batch, is_made) =>
      client.send(Server.batches.set_made(batches_of(board, dish)[batch].stage.id, is_made))
    :drop(dish, batch) =>
      client.send(Server.batches.remove(Seen.of(batches_of(board, dish)[batch].stage)))
    :vouch(dish, batch) => {
      ListedBatch { stage, doubt, .. } = batches_of(board, dish)[batch]
      client.send(Server.batches.mark_still_good(stage.id, Seen.of(doubt)))
    }
    :set_canceled(is_canceled) =>
      client.send(Server.banquets.set_canceled(id, Seen.of(details), is_canceled))
    :move_to(day) => {
      moved = Details { ..details, date: march(1 + day) }
      _ = client.send(Server.banquets.update(id, Edit.of(details, moved)))
    }
    :copy_to(day) => return client.send(Server.templates.copy_banquet(id, Details {
      ..details,
      date: march(1 + day),
    }))
  }

  none
}

fn form_of(typed: Typed, listed: [Menu]) -> RecipeForm {
  uses = List.filled_by(listed.size, i => match PerGuest.of(typed.per_guest.get(i) else 0) {
    some(portions) => MenuUse { menu_id: listed[i].id, is_used: true, portions }
    none => MenuUse { menu_id: listed[i].id }
  })

  RecipeForm { name: typed.word.text, batch_size: typed.size, uses }
}

fn batches_of(board: Board, dish: Int) -> List<ListedBatch> {
  board.batches.filter(batch => batch.preparation_id == board.lines[dish].id)
}

// ## Comparing

// Everything is read as Bo, who is only a cook.
fn Run.compare(self) {
  bo = @clients[Int(Person.bo)]
  for at, sheet in @sheets {
    board = bo.send(Server.board.get(@ids[at]))
    expect board.details.date == march(1 + sheet.day) and board.status == @status(sheet)
    @compare_list(board, sheet)

    entries = bo.send(Server.history.list(board.id, false, none)).entries
    log = sheet.log.reversed().map(((person, event)) => ("{person.shown}{@surname}", @named(event)))
    expect entries.map(entry => (entry.person, entry.event)) == log[..min(log.size, 50)]
    expect board.latest_change?.event
      == log.map(it => it.1).first_where(it => it is :counts_changed(_))
  }

  @compare_calendar(bo)
  @compare_own_batches(bo)
}

fn Run.named(self, event: Event) -> Event {
  :batch(step, dish, some(cook)) = event else return event
  :batch(step, dish, some("{cook}{@surname}"))
}

fn Run.status(self, sheet: Sheet) -> Status {
  if sheet.is_open(@today) { :open } else if sheet.is_canceled { :canceled } else { :over }
}

// This does the page's sums on the board, as the page does.
fn Run.compare_list(self, board: Board, sheet: Sheet) {
  expect board.menus.map(it => (Text(it.name), Int(it.guests)))
    == sheet.menus.map(it => (Text(it.word.text), it.guests))
  needs = demand.needs(board.lines, board.menus)
  for i, menu in board.menus { expect demand.room_for(menu, needs) == sheet.room(i) }

  expect board.lines.size == sheet.dishes.size
  expect board.batches.size == sheet.dishes.sum(dish => dish.batches.size)
  for i, dish in sheet.dishes {
    (recipe, tally) = (board.lines[i].recipe, needs[i].tally())
    expect recipe.name == dish.word.text and recipe.batch_size == dish.size
    expect board.menus.map(menu => recipe.portions_each(menu)) == dish.per_guest
    expect board.lines.map(user => board.lines[i].portions_for(user)) == sheet.per_batch(i)
    expect tally.portions == sheet.ladles(i) and board.lines[i].lost == dish.lost
    expect Figures { still_needed: tally.still_needed(), surplus_batches: tally.surplus_batches() }
      == sheet.serve(i)
    expect batches_of(board, i).map(it => (it.cook, it.stage.is_made, it.may_change))
      == dish.batches.map(it => ("{it.cook.shown}{@surname}", it.is_made, it.cook is :bo))
    expect batches_of(board, i).map(it => it.doubt is not none) == dish.batches.map(it => it.is_old)
  }
}

fn Run.soonest_first(self) -> List<Int> {
  List.filled_by(@sheets.size, at => Int(at)).sorted_by(at => @sheets[at].day)
}

fn Run.compare_calendar(self, bo: TestClient) {
  open = @soonest_first().filter(at => @sheets[at].is_open(@today))
  upcoming = bo.send(Server.calendar.upcoming())
  expect upcoming.map(it => it.id) == open.map(at => @ids[at])
  for i, at in open {
    Sheet { menus: choices, dishes, .. } = @sheets[at]
    expect upcoming[i].still_needed == @sheets[at].to_start()
    expect upcoming[i].started == dishes.sum(dish => dish.batches.size)
    expect upcoming[i].to_check == dishes.sum(dish => dish.batches.count(batch => batch.is_old))
    expect upcoming[i].guests == choices.sum(menu => menu.guests)
  }

  earlier = bo.send(Server.calendar.earlier()).map(it => it.id)
  expect (earlier + upcoming.map(it => it.id)).sorted() == @ids.sorted()
}

fn Run.compare_own_batches(self, bo: TestClient) {
  var expected = List<(Text, Text, Int)>()
  for at, sheet in @sheets {
    for i, dish in sheet.dishes {
      sound = Dish { ..dish, batches: dish.batches.filter(batch => not batch.is_old) }
      for _ in 0..dish.batches.count(batch => batch.cook is :bo and not batch.is_made) {
        expected.push((@ids[at], dish.word.text, sound.serve(sheet.ladles(i)).surplus_batches))
      }
    }
  }

  listed = bo.send(Server.my_batches.list())
  expect listed.map(it => (it.banquet_id, Text(it.recipe.name), it.surplus_batches)).sorted()
    == expected.sorted()
}

// ## Drawn runs

// One step in eight comes a day later, one after a restart, and one after everyone is renamed.
data Step { person: Person, banquet: Few, action: Action, pause: Few }
type Steps = List<Step> where it.size <= 25

// Points the action at rows that the sheet has, or returns none if it has none of that kind.
fn aimed(action: Action, sheet: Sheet) -> Action? {
  match action {
    :rename_menu(at, word) => :rename_menu(try wrapped(at, sheet.menus.size), word)
    :remove_menu(at) => :remove_menu(try wrapped(at, sheet.menus.size))
    :edit_dish(at, typed) => :edit_dish(try wrapped(at, sheet.dishes.size), typed)
    :remove_dish(at) => :remove_dish(try wrapped(at, sheet.dishes.size))
    :link(base, user, portions) =>
      :link(try wrapped(base, sheet.dishes.size), try wrapped(user, sheet.dishes.size), portions)
    :clear_lost(at) => :clear_lost(try wrapped(at, sheet.dishes.size))
    :claim_one(at) => :claim_one(try wrapped(at, sheet.dishes.size))
    :mark(at, batch, is_made) => {
      dish = try wrapped(at, sheet.dishes.size)
      :mark(dish, try wrapped(batch, sheet.dishes[dish].batches.size), is_made)
    }
    :drop(at, batch) => {
      dish = try wrapped(at, sheet.dishes.size)
      :drop(dish, try wrapped(batch, sheet.dishes[dish].batches.size))
    }
    :vouch(at, batch) => {
      dish = try wrapped(at, sheet.dishes.size)
      :vouch(dish, try wrapped(batch, sheet.dishes[dish].batches.size))
    }
    else => action
  }
}

fn wrapped(at: Few, size: Int) -> Few? {
  if size == 0 { none } else { Few.of(at % size) }
}

test "the server agrees with a whiteboard of several banquets, whatever people do" (steps: Steps) {
  set_time_limit(5m)
  play(() => {
    var run = two_banquets()
    run.take_steps(steps)
  })
}

test "and so it does from a chain of four, with portions lost and more made" (steps: Steps) {
  set_time_limit(5m)
  play(() => {
    var run = two_banquets()
    run.accept_all(0, [
      (:chef, :add_dish(Typed { word: :third, size: 3, per_guest: [1, 0, 0] })),
      (:chef, :add_dish(Typed { word: :fourth, size: 4, per_guest: [0, 1, 0] })),
      (:chef, :link(1, 0, 2)),
      (:chef, :link(0, 2, 1)),
      (:chef, :link(3, 1, 2)),
      (:chef, :link(3, 2, 1)),
      (:chef, :edit_dish(3, Typed { word: :fourth, size: 4, per_guest: [0, 0, 0] })),
      (:bo, :claim_one(2)),
      (:bo, :claim_one(3)),
      (:bo, :mark(0, 0, true)),
      (:bo, :drop(0, 0)),
      (:cy, :mark(0, 0, true)),
      (:cy, :mark(1, 0, true)),
      (:bo, :mark(2, 0, true)),
    ])

    run.take_steps(steps)
  })
}

fn Run.take_steps(edit self, steps: [Step]) {
  @compare()
  for step in steps {
    if step.pause == 3 { @wait_a_day() }
    if step.pause == 6 { @rename_everyone() }
    if step.pause == 5 {
      kill()
      start([])
    }

    at = step.banquet % @sheets.size
    action = aimed(step.action, @sheets[at]) else continue

    // The chef steps in for someone who may not, since a run of refusals would show little.
    if @act(step.person, at, action) is some(:forbidden) { _ = @act(:chef, at, action) }
    @compare()
  }
}

// ## Runs that chance seldom draws

fn Run.accept_all(edit self, at: Int, steps: [(Person, Action)]) {
  for (person, action) in steps {
    expect @act(person, at, action) is none
    @compare()
  }
}

test "an edit that leaves whole batches to spare keeps them, and so does removing their menu" {
  play(() => {
    var run = two_banquets()
    run.accept_all(0, [
      (:chef, :edit_dish(0, Typed { word: :first, size: 3, per_guest: [1, 0, 0] })),
      (:cora, :count([0, 5, 0])),
      (:cora, :remove_menu(0)),
      (:cora, :add_menu(:first, 7)),
      (:chef, :edit_dish(0, Typed { word: :third, size: 3, per_guest: [0, 1, 0] })),
    ])

    expect run.sheets[0].dishes[0].batches.size == 2
  })
}

test "a chef's removal of a menu takes its chain off, down to a base that has a batch" {
  play(() => {
    var run = two_banquets()
    run.accept_all(1, [
      (:chef, :add_dish(Typed { word: :third, size: 3, per_guest: [1, 0, 0] })),
      (:chef, :add_dish(Typed { word: :fourth, size: 4, per_guest: [0, 1, 0] })),
      (:chef, :link(2, 3, 1)),
      (:chef, :link(1, 2, 2)),
      (:chef, :link(0, 1, 1)),
      (:cora, :count([0, 0, 0])),
      (:chef, :remove_menu(0)),
      (:chef, :remove_menu(0)),
    ])

    expect run.sheets[1].dishes.map(dish => dish.word) == [:first, :second]
  })
}

test "a closed banquet refuses everything, except what's done with its batches" {
  play(() => {
    var run = two_banquets()
    run.accept_all(0, [
      (:cora, :add_menu(:third, 0)),
      (:chef, :add_dish(Typed { word: :third, size: 2, per_guest: [1, 0, 0] })),
    ])

    (is_canceled, is_over) = each((true, false), (false, true), (true, true))
    run.accept_all(0, [(:cora, :set_canceled(is_canceled))])
    if is_over {
      for _ in 0..2 { run.wait_a_day() }
      expect run.act(:chef, 0, :set_canceled(not is_canceled)) == :invalid
    }

    typed = Typed { word: :fourth, size: 2, per_guest: [1, 1, 0] }
    refused: List<Action> = [
      :count([1, 1, 1]), :add_menu(:fourth, 1), :rename_menu(0, :fourth), :remove_menu(2),
      :add_dish(typed), :edit_dish(2, typed), :remove_dish(2), :claim_one(2), :move_to(7),
      :link(2, 0, 1), :clear_lost(0),
    ]

    for action in refused { expect run.act(:chef, 0, action) == :invalid }
    run.accept_all(0, [
      (:bo, :mark(0, 0, true)),
      (:cy, :drop(0, 1)),
      (:chef, :drop(0, 0)),
      (:chef, :copy_to(7)),
    ])
  })
}

test "saving a preparation as it was changes nothing, even if one of its menus has gone" {
  play(() => {
    var run = two_banquets()
    run.accept_all(1, [
      (:cora, :remove_menu(0)),
      (:chef, :edit_dish(0, Typed { word: :first, size: 3, per_guest: [1, 0, 0] })),
    ])
  })
}

test "putting off one banquet asks about its own batches, which can be checked once it's closed" {
  play(() => {
    var run = two_banquets()
    run.accept_all(1, [(:bo, :mark(1, 0, true))])
    run.accept_all(0, [
      (:bo, :mark(0, 0, true)),
      (:cy, :mark(1, 0, true)),
      (:cora, :move_to(5)),
      (:chef, :copy_to(6)),
      (:cy, :mark(1, 0, false)),
      (:cy, :mark(1, 0, true)),
      (:cora, :set_canceled(true)),
      (:chef, :vouch(0, 0)),
    ])
  })
}
