// Looking for a preparation by what's typed of its name.
import text_search
import ../../share/spelling

// A name, or what's typed. Its keys are worked out once, since a long list is searched at each key.
pub type Term { name_key: Text, folded_key: Text, folded: Text }

pub fn Term.new(text: Str) -> Term {
  name_key = spelling.name_key(text)
  Term { name_key, folded_key: text_search.fold(name_key), folded: text_search.fold(text) }
}

pub fn Term.is_empty(self) -> Bool { @name_key.is_empty() }
pub fn Term.is_all_of(self, name: Term) -> Bool { @name_key == name.name_key }

// A key may join two letters into one, as in Korean, so this looks in the name's own letters too.
pub fn Term.is_in(self, name: Term) -> Bool {
  name.folded_key.contains(@folded_key) or name.folded.contains(@folded)
}

expect Term("\u{1100}").is_in(Term("\u{1100}\u{1161}"))
expect Term(" \u{ad}").is_empty() and Term(" \u{ad}").is_in(Term("Jus"))
