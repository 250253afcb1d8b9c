// A kitchen's whiteboard, written from SPEC.md and NOTES.md, for the server to be compared with.
// It has no ids or indexes, since each batch is written under its dish, and each dish under its
// banquet. It mustn't call the app's functions, or one slip would be in both.
import calls { CallErrorKind }
import ../share/effects { Effect, Figures }
import ../share/events { BatchStep, CountChange, Event, MenuChange }
import ./kitchen { march }

// ## What people do

pub table Person | shown: Str {
  chef           | "Chef"
  cora           | "cora"
  bo             | "bo"
  cy             | "cy"
}

// `first` and `again` are one name, spelled in two ways.
pub table Word | text: Str    | sense: Int {
  first        | "Red wine"   | 1
  again        | "red  WINE " | 1
  second       | "Butter"     | 2
  third        | "Greens"     | 3
  fourth       | "Pears"      | 4
}

pub type Few = Int where 0 <= it <= 7
pub type Portions = Int where 0 <= it <= 2
pub type Pot = Int where 2 <= it <= 4

// `per_guest` is for the banquet's first three menus.
pub data Typed { word: Word, size: Pot, per_guest: [Portions; 3] }

// A number that picks a menu, a dish or a batch wraps around, so it always picks one if it can.
pub type Action =
  | count([Few; 3])
  | add_menu(Word, Few)
  | rename_menu(menu: Few, Word)
  | remove_menu(menu: Few)
  | add_dish(Typed)
  | edit_dish(dish: Few, Typed)
  | remove_dish(dish: Few)
  | link(base: Few, user: Few, Portions)
  | clear_lost(dish: Few)
  | claim_one(dish: Few)
  | mark(dish: Few, batch: Few, is_made: Bool)
  | drop(dish: Few, batch: Few)
  | vouch(dish: Few, batch: Few)
  | set_canceled(Bool)
  | move_to(day: Few)
  | copy_to(day: Few)

// ## What's written on it

pub data Choice { word: Word, guests: Int }

// A batch is old if its banquet has been put off since it was made, or since the chef vouched for
// it.
pub data Started { cook: Person, is_made: Bool, is_old: Bool = false }

// `per_guest` has a number for each of the banquet's menus, and `takes` has one for each of its
// dishes: the portions of that dish which go into a batch of this one.
pub data Dish {
  word: Word,
  size: Int,
  per_guest: List<Int>,
  takes: List<Int>,
  batches: List<Started> = [],
  lost: Int = 0,
}

// One banquet. `day` counts from 0 on March 1, and `log` has the oldest entry first.
pub data Sheet {
  day: Int,
  is_canceled: Bool = false,
  menus: List<Choice> = [],
  dishes: List<Dish> = [],
  log: List<(Person, Event)> = [],
}

// It's always morning here, so yesterday's banquet isn't over yet.
pub fn is_over(day: Int, today: Int) -> Bool { day < today - 1 }

pub fn Sheet.is_open(self, today: Int) -> Bool { not @is_canceled and not is_over(@day, today) }

// The portions that leave a dish's pots: for each guest, for each batch that uses it, and those
// lost.
pub fn Sheet.ladles(self, at: Int) -> Int {
  var ladles = @dishes[at].lost
  for i, menu in @menus { ladles += menu.guests * @dishes[at].per_guest[i] }
  for i, user in @dishes {
    if user.takes[at] == 0 { continue }
    for _ in 0..user.batches.size + @serve(i).still_needed { ladles += user.takes[at] }
  }

  ladles
}

pub fn Sheet.serve(self, at: Int) -> Figures { @dishes[at].serve(@ladles(at)) }

// Serves each portion in turn, and opens a started batch before it asks for a new one.
pub fn Dish.serve(self, ladles: Int) -> Figures {
  var unopened: Int = @batches.size, asked_for = 0, in_the_pot = 0
  for _ in 0..ladles {
    if in_the_pot == 0 {
      if unopened > 0 { unopened -= 1 } else { asked_for += 1 }
      in_the_pot = @size
    }

    in_the_pot -= 1
  }

  Figures { still_needed: asked_for, surplus_batches: unopened }
}

pub fn Sheet.to_start(self) -> Int {
  List.filled_by(@dishes.size, at => @serve(at).still_needed).sum()
}

// Adds guests to a menu, one at a time, until the list needs another batch.
pub fn Sheet.room(self, menu: Int) -> Int? {
  if @dishes.all(dish => dish.per_guest[menu] == 0) { return none }
  var fuller = copy self, room = 0
  loop {
    fuller.menus[menu].guests += 1
    if fuller.to_start() > @to_start() { return room }
    room += 1
  }
}

// Whether a dish is the other one, or is somewhere inside it.
fn Sheet.is_in(self, part: Int, whole: Int) -> Bool {
  for base, portions in @dishes[whole].takes {
    if portions > 0 and @is_in(part, base) { return true }
  }

  part == whole
}

// ## How it changes

pub data Refusal { kind: CallErrorKind }

fn refuse_if(is_wrong: Bool) {
  if is_wrong { fail Refusal { kind: :invalid } }
}

pub fn Sheet.may(self, person: Person, action: Action) -> Bool {
  person is :chef or match action {
    :add_dish(_) | :edit_dish(_, _) | :remove_dish(_) | :copy_to(_) | :vouch(_, _) => false
    :link(_, _, _) | :clear_lost(_) => false
    :claim_one(_) => person is not :cora
    :mark(dish, batch, _) | :drop(dish, batch) => @dishes[dish].batches[batch].cook == person
    else => person is :cora
  }
}

// Returns the new banquet, for a copy.
pub fn Sheet.apply(edit self, person: Person, action: Action, today: Int) -> Sheet? {
  if not @may(person, action) { fail Refusal { kind: :forbidden } }
  event = match action {
    :copy_to(day) => return @copied(day, today)
    :mark(dish, batch, is_made) => @mark(person, dish, batch, is_made)
    :drop(dish, batch) => {
      dropped = @dishes[dish].batches.remove(batch)
      for base, portions in copy @dishes[dish].takes {
        if dropped.is_made { @dishes[base].lost += portions }
      }

      for edit other in @dishes {
        if other.batches.is_empty() { other.lost = 0 }
      }

      @about_batch(
        person,
        dish,
        dropped.cook,
        if dropped.is_made { :thrown_out } else { :given_back },
      )
    }
    :vouch(dish, batch) => {
      refuse_if(not replace(edit @dishes[dish].batches[batch].is_old, false))
      @about_batch(person, dish, @dishes[dish].batches[batch].cook, :still_good)
    }
    :set_canceled(is_canceled) => @set_canceled(is_canceled, today)
    else => {
      refuse_if(not @is_open(today))
      @change_while_open(person, action, today)
    }
  }

  if event is some(told) { @log.push((person, told)) }
  none
}

// Like the other changes, this returns what the history says, or none if nothing has changed.
fn Sheet.change_while_open(edit self, person: Person, action: Action, today: Int) -> Event? {
  match action {
    :count(guests) => @count(guests)
    :add_menu(word, guests) => {
      refuse_if(@menus.any(menu => menu.word.sense == word.sense))
      @menus.push(Choice { word, guests })
      for edit dish in @dishes { dish.per_guest.push(0) }
      :menu_added(word.text, guests)
    }
    :rename_menu(at, word) => {
      was = @menus[at].word
      if was == word { return none }
      refuse_if(was.sense != word.sense and @menus.any(menu => menu.word.sense == word.sense))
      @menus[at].word = word
      :menu_renamed(was.text, word.text)
    }
    :remove_menu(at) => {
      refuse_if(@menus[at].guests > 0)
      @remove_menu(person, at)
      none
    }
    :add_dish(typed) => {
      refuse_if(@dishes.any(dish => dish.word.sense == typed.word.sense))
      added = @dish_from(typed)
      refuse_if(added.per_guest.sum() == 0)
      @dishes.push(added)
      for edit dish in @dishes { dish.takes.push(0) }
      :preparation_added(typed.word.text)
    }
    :edit_dish(at, typed) => @edit_dish(at, typed)
    :remove_dish(at) => {
      refuse_if(not @dishes[at].batches.is_empty())
      @rub_out(at)
    }
    :link(base, user, portions) => {
      was = @dishes[user].takes[base]
      refuse_if(portions > 0 and @is_in(user, base))
      refuse_if(@dishes[base].per_guest.sum() + @per_batch(base).sum() - was + portions == 0)
      @dishes[user].takes[base] = portions
      if portions == was { none } else { :portions_changed(@dishes[base].word.text) }
    }
    :clear_lost(at) => {
      lost = replace(edit @dishes[at].lost, 0)
      if lost == 0 { none } else { :lost_cleared(@dishes[at].word.text, lost) }
    }
    :claim_one(at) => {
      refuse_if(@serve(at).still_needed == 0)
      @dishes[at].batches.push(Started { cook: person, is_made: false })
      @about_batch(person, at, person, :claimed)
    }
    :move_to(day) => {
      if day == @day { return none }
      refuse_if(is_over(day, today))
      if day > @day {
        for edit dish in @dishes {
          for edit batch in dish.batches { batch.is_old = batch.is_made }
        }
      }

      :banquet_moved(march(1 + replace(edit @day, day)), march(1 + day))
    }
    else => panic("this doesn't need an open banquet")
  }
}

fn Sheet.count(edit self, guests: [Few]) -> Event? {
  earlier = copy self
  var change = CountChange { menus: [], effects: [], reason: "" }
  for i, was in earlier.menus {
    if i >= guests.size or guests[i] == was.guests { continue }
    @menus[i].guests = guests[i]
    change.menus.push(MenuChange { menu: was.word.text, before: was.guests, after: guests[i] })
  }

  for at, dish in @dishes {
    (before, after) = (earlier.serve(at), @serve(at))
    if before != after {
      change.effects.push(Effect { preparation: dish.word.text, before, after })
    }
  }

  if change.menus.is_empty() { none } else { :counts_changed(change) }
}

// The chef rubs out one dish at a time that has just lost its last use, until there's none.
fn Sheet.remove_menu(edit self, person: Person, at: Int) {
  earlier = copy self
  for edit dish in @dishes { _ = dish.per_guest.remove(at) }
  @log.push((person, :menu_removed(@menus.remove(at).word.text)))
  if person is not :chef { return }

  loop {
    idle = @dishes.find_where(dish => {
      dish.batches.is_empty() and earlier.uses(dish.word) and not @uses(dish.word)
    }) else break

    _ = @rub_out(idle)
  }

  for dish in earlier.dishes {
    if @dishes.any(kept => kept.word == dish.word) { continue }
    @log.push((person, :preparation_removed(dish.word.text)))
  }
}

fn Sheet.uses(self, word: Word) -> Bool {
  at = @dishes.find_where(dish => dish.word == word) else panic("no such dish")
  @dishes[at].per_guest.sum() + @per_batch(at).sum() > 0
}

fn Sheet.rub_out(edit self, at: Int) -> Event {
  for edit dish in @dishes { _ = dish.takes.remove(at) }
  :preparation_removed(@dishes.remove(at).word.text)
}

fn Sheet.dish_from(self, typed: Typed) -> Dish {
  per_guest = List.filled_by(@menus.size, i => Int(typed.per_guest.get(i) else 0))
  Dish { word: typed.word, size: typed.size, per_guest, takes: List.filled(@dishes.size, 0) }
}

// What a batch of each dish takes of this one.
pub fn Sheet.per_batch(self, base: Int) -> List<Int> { @dishes.map(user => user.takes[base]) }

fn Sheet.edit_dish(edit self, at: Int, typed: Typed) -> Event? {
  was = copy @dishes[at]
  edited = Dish { ..@dish_from(typed), takes: was.takes, batches: was.batches, lost: was.lost }
  refuse_if(edited.per_guest.sum() + @per_batch(at).sum() == 0)
  refuse_if(
    was.word.sense != typed.word.sense and @dishes.any(it => it.word.sense == typed.word.sense)
  )
  refuse_if(edited.size != was.size and not was.batches.is_empty())
  if edited == was { return none }
  @dishes[at] = edited
  if edited.word != was.word {
    @log.push((:chef, :preparation_renamed(was.word.text, typed.word.text)))
  }

  if edited.size != was.size { return :preparation_changed(typed.word.text) }
  if edited.per_guest == was.per_guest { none } else { :portions_changed(typed.word.text) }
}

fn Sheet.mark(edit self, person: Person, dish: Int, batch: Int, is_made: Bool) -> Event? {
  if replace(edit @dishes[dish].batches[batch].is_made, is_made) == is_made { return none }
  @dishes[dish].batches[batch].is_old = false
  @about_batch(
    person,
    dish,
    @dishes[dish].batches[batch].cook,
    if is_made { :made } else { :unmade },
  )
}

fn Sheet.about_batch(self, person: Person, dish: Int, cook: Person, step: BatchStep) -> Event {
  :batch(step, @dishes[dish].word.text, if cook == person { none } else { some(Text(cook.shown)) })
}

fn Sheet.set_canceled(edit self, is_canceled: Bool, today: Int) -> Event? {
  if is_canceled == @is_canceled { return none }
  refuse_if(is_over(@day, today))
  @is_canceled = is_canceled
  if is_canceled { :banquet_canceled } else { :banquet_restored }
}

fn Sheet.copied(self, day: Int, today: Int) -> Sheet {
  refuse_if(is_over(day, today))
  Sheet {
    day,
    menus: @menus.map(menu => Choice { ..menu, guests: 0 }),
    dishes: @dishes.map(dish => Dish { ..dish, batches: [], lost: 0 }),
    log: [(:chef, :banquet_added)],
  }
}
