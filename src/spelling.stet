// When two names count as the same.
import unicode

// A page shows a run of spaces as one, so names that differ only in spacing would look alike.
pub fn name_key(name: Str) -> Text { unicode.name_key(unicode.words(name).join("")) }

expect name_key(" Crème  brûlée") == name_key("CRÈME BRÛLÉE")
expect name_key("Sauce 1") != name_key("Sauce 2")
