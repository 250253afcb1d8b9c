// Guesses at what a chef last wrote in an earlier release, which didn't record that. Nothing here
// changes what "Reuse" offers in a kitchen that has only used this release.
import ../share/demand { Recipe }
import ./reuse
import ./state { Preparation, State }

// Of preparations that share a name, the position of the one that was likeliest written last. It's
// none if each one's origin is known.
pub fn likeliest(db: State, alike: [Preparation]) -> Size? {
  listed_last = try alike.find_last_where(preparation => preparation.origin is :unknown)
  settled_by_history(db, alike) else listed_last
}

// The history shows what was added by hand, but not what an edit changed. So it only settles the
// choice if no other preparation has been edited since the last one was added.
fn settled_by_history(db: State, alike: [Preparation]) -> Size? {
  mentions = mentions_of(db, alike)
  added = copy try mentions.filter(it => it.is_addition).max_by(it => it.entry_id)
  if mentions.any(it => it.entry_id > added.entry_id and it.at != added.at) { return none }
  added.at
}

// The recipes that belong in `State.last_written`, but were saved before there was such a table.
pub fn missing_versions(db: State) -> List<Recipe> {
  reuse.listed_by_name(db).filter_map((name_key, alike) => {
    if db.last_written.has(name_key) { return none }
    at = reuse.representative(db, alike)
    is_written = match alike[at].origin {
      :written(_) => true
      :copied => false
      :unknown => mentions_of(db, alike).max_by(it => it.entry_id)?.at == at
    }

    if is_written { some(copy alike[at].recipe) } else { none }
  })
}

// An entry in which a chef added or edited the preparation at `at`.
data Mention { at: Size, entry_id: Text, is_addition: Bool }

fn mentions_of(db: State, alike: [Preparation]) -> List<Mention> {
  var mentions = List<Mention>()
  for at, Preparation { banquet_id, recipe, .. } in alike {
    for row in db.history.all_with_key(it => it.writing, (banquet_id, recipe.name)) {
      is_addition = row.value().event is :preparation_added(_)
      mentions.push(Mention { at, entry_id: row.key().1, is_addition })
    }
  }

  mentions
}
