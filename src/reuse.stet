// What "Reuse" offers a chef, which is one recipe for each name that a banquet lists.
//
// `State.last_written` decides the note and the batch size. The rest, such as how the name is
// spelled, comes from one of the preparations that have the name, and `Preparation.origin` decides
// which. That one also gives the note and the size if nothing has been written under the name.
import ../share/demand { Recipe }
import ../share/spelling
import ./reuse_guesses
import ./state { Origin, Preparation, State, Version }

// Call this when a chef adds a preparation by hand, or changes its name, note or batch size, and
// save the origin that it returns. `order` has to be a new id.
pub fn record_writing(edit db: State, recipe: Recipe, order: Str) -> Origin {
  remember(edit db, recipe)
  :written(order)
}

pub fn remember(edit db: State, recipe: Recipe) {
  version = Version { note: recipe.note, batch_size: recipe.batch_size }
  db.last_written.put(spelling.name_key(recipe.name), version)
}

pub fn offers(db: State) -> List<Recipe> {
  listed_by_name(db).map((name_key, alike) => {
    listed = alike[representative(db, alike)].recipe
    version = db.last_written.get(name_key) else return listed
    Recipe { ..listed, note: version.note, batch_size: version.batch_size }
  })
}

// By a name's key, the preparations that have it, in the order that they were listed.
pub fn listed_by_name(db: State) -> Map<Text, List<Preparation>> {
  var by_name = Map<Text, List<Preparation>>()
  for row in db.preparations.all() {
    preparation = row.value()
    by_name.get_or_insert(spelling.name_key(preparation.recipe.name), []).push(preparation)
  }

  by_name
}

// The position of the preparation that stands for all those with its name. It's the one that was
// written last, or else one that a chef may have written in an earlier release, or else the last
// copy.
pub fn representative(db: State, alike: [Preparation]) -> Size {
  require not alike.is_empty()

  written_last(alike) else reuse_guesses.likeliest(db, alike) else alike.size - 1
}

fn written_last(alike: [Preparation]) -> Size? {
  var latest: Size? = none, latest_order: Str = ""
  for at, preparation in alike {
    if preparation.origin is :written(order) and order >= latest_order {
      latest = at
      latest_order = order
    }
  }

  latest
}
