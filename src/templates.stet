// Ways for the chef to start from something: an earlier banquet, an earlier recipe, or a sample.
import server/backend { Tx, User }
import server/rules
import ../share/demand { Line, Menu, Recipe }
import ../share/spelling
import ./access
import ./banquets { Details }
import ./preparations
import ./sample
import ./state { database, Origin, Preparation, State }

// Returns the new banquet's id. Its counts start at 0, so that nobody cooks for the old numbers.
export mutation copy_banquet(
  user: User,
  edit db: State,
  edit tx: Tx,
  original_id: Text,
  details: Details,
) -> Text {
  access.permit(user, :prepare)
  menus = access.banquet(db, user, original_id).menus.map(menu => Menu { ..menu, guests: 0 })
  lines = preparations.lines_of(db, original_id)
  add_with_recipes(edit db, edit tx, details, menus, lines)
}

// Returns the new banquet's id.
export mutation add_sample(user: User, edit db: State, edit tx: Tx) -> Text {
  access.permit(user, :prepare)
  add_with_recipes(edit db, edit tx, sample.details(tx.now), sample.menus, sample.lines())
}

// Only the lines' recipes are kept, under new ids.
fn add_with_recipes(
  edit db: State,
  edit tx: Tx,
  details: Details,
  menus: [Menu],
  lines: [Line],
) -> Text {
  banquet_id = banquets.insert(edit db, edit tx, details, menus)
  new_ids = Map.of(lines, line => (line.id, tx.new_id()))
  spec earlier = db.preparations
  for line in lines {
    // The proofs of the rules need to know that this only adds rows, and only to the new banquet.
    invariant every id: Text {
      identical(db.preparations.row(id), earlier.row(id))
        or (earlier.row(id) is none and db.preparations.row(id)?.banquet_id == banquet_id)
    }

    recipe = relinked(line.recipe, new_ids)
    db.preparations.insert(new_ids[line.id], Preparation { banquet_id, recipe, origin: :copied })
  }

  preparations.check_list(db, banquet_id, menus)
  banquet_id
}

// It leaves out a link to a preparation that has gone.
fn relinked(recipe: Recipe, new_ids: Map<Text, Text>) -> Recipe {
  links = recipe.per_batch.filter_map((id, portions) => (Text(try new_ids.get(id)), portions))
  Recipe { ..recipe, per_batch: Map.of_pairs(links) }
}

// One recipe for each name that a banquet lists.
export query known_recipes(user: User, db: State) -> List<Recipe> {
  access.permit(user, :prepare)
  listed_by_name(db).map((name_key, alike) => {
    listed = alike[offered(db, alike)].recipe
    version = db.last_written.get(name_key) else return listed
    Recipe { ..listed, note: version.note, batch_size: version.batch_size }
  })
}

// An earlier release kept a version only in its preparation, which may yet be taken off.
pub fn catch_up_on_written() {
  missing = written_but_not_noted(database.state())
  for recipes in missing.chunks(10_000) {
    database.change(rules.no_caller(), (db, _) => {
      for recipe in recipes { preparations.note_written(edit db, recipe) }
    })
  }
}

fn written_but_not_noted(db: State) -> List<Recipe> {
  listed_by_name(db).filter_map((name_key, alike) => {
    if db.last_written.has(name_key) { return none }
    at = offered(db, alike)
    is_written = match alike[at].origin {
      :written(_) => true
      :copied => false
      :unknown => mentions_of(db, alike).max_by(it => it.entry_id)?.at == at
    }

    if is_written { some(copy alike[at].recipe) } else { none }
  })
}

fn listed_by_name(db: State) -> Map<Text, List<Preparation>> {
  var by_name = Map<Text, List<Preparation>>()
  for row in db.preparations.all() {
    preparation = row.value()
    by_name.get_or_insert(spelling.name_key(preparation.recipe.name), []).push(preparation)
  }

  by_name
}

// Of preparations that share a name, in the order that they were listed, this gives the position of
// the one to offer. A chef may have written an `unknown` one, so no copy displaces that either.
fn offered(db: State, alike: [Preparation]) -> Size {
  require not alike.is_empty()

  var best = 0
  for at, preparation in alike {
    if displaces(preparation.origin, alike[best].origin) { best = at }
  }

  if alike[best].origin is :unknown { last_written_by_history(db, alike) else best } else { best }
}

table displaces(later: Origin, earlier: Origin) -> Bool {
  :written(order) | :written(other) => order >= other
  _               | :written(_)     => false
  :copied         | :unknown        => false
  _               | _               => true
}

// An earlier release's history shows what was added by hand, but not what an edit changed. So it
// only settles the choice if no other version has been edited since the last one was added.
fn last_written_by_history(db: State, alike: [Preparation]) -> Size? {
  mentions = mentions_of(db, alike)
  added = copy try mentions.filter(it => it.is_addition).max_by(it => it.entry_id)
  if mentions.any(it => it.entry_id > added.entry_id and it.at != added.at) { return none }
  added.at
}

fn mentions_of(db: State, alike: [Preparation]) -> List<Mention> {
  var mentions = List<Mention>()
  for at, Preparation { banquet_id, recipe, .. } in alike {
    for row in db.history.all_with_key(it => it.writing, (banquet_id, recipe.name)) {
      is_addition = row.value().event is :preparation_added(_)
      mentions.push(Mention { at, entry_id: row.key().1, is_addition })
    }
  }

  mentions
}

data Mention { at: Size, entry_id: Text, is_addition: Bool }
