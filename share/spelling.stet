// When two names count as the same.
import unicode

// A page shows a run of spaces as one, and some characters not at all, so names that differ only in
// those would look alike.
pub fn name_key(name: Str) -> Text {
  visible = unicode.split_where(name, unicode.is_default_ignorable).join("")
  unicode.name_key(unicode.words(visible).join(""))
}

pub fn are_same(a: Str, b: Str) -> Bool { name_key(a) == name_key(b) }

expect name_key(" Crème  brûlée") == name_key("CRÈME BRÛLÉE")
expect name_key("Sauce 1") != name_key("Sauce 2")
