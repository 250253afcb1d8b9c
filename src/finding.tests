// Finding a preparation by its name, on the list and in "Reuse".
import test_tabs { BrowserTab, css }
import server/scenarios
import ../share/spelling { Unseen }
import ./kitchen { dinner, gala }
import ./main { play }

with scenarios, test_tabs

fn offered(tab: BrowserTab, typed: Str) -> List<Text> {
  tab.type("Reuse an earlier preparation", typed)
  tab.texts(css("[role=option]")).map(option => Text(option.cut(',').0))
}

test "a whole name is offered first, however many others it's part of" {
  play(() => {
    k = gala()
    _ = k.on_sample()
    others = ["Lamb", "Veal", "Chicken", "Duck", "Madeira", "Thyme", "Port"].map(it => "{it} jus")
    for name in others + ["Jus"] { k.add_preparation(name, 20, [1, 0]) }
    k.edit_preparation("Jus", jus => { jus.note = "Contains celery" })
    tab = k.on_empty_banquet().open_new_preparation()
    expect offered(tab, "Duck") == ["Duck jus"] and tab.count(css(".left-out")) == 0
    shown = offered(tab, each("Jus", "jus "))
    expect shown[..2] == ["Jus", "Red wine jus"] and shown[2..] == others[..6]
    expect tab.texts(css(".left-out")) == ["1 more match isn't shown."]
    tab.click("Jus, in batches of 20")
    expect tab.value("Note for the cooks") == "Contains celery"
  })
}

test "eight matches are offered in the order that they were listed, and the rest are counted" {
  play(() => {
    k = dinner()
    kinds = ["Lamb", "Veal", "Chicken", "Duck", "Madeira", "Thyme", "Port", "Game", "Mint"]
    others = kinds.map(it => "{it} jus")
    for name in others { k.add_preparation(name, 20, [1]) }
    tab = k.on_empty_banquet().open_new_preparation()
    expect offered(tab, "jus") == [Text("Jus")] + others[..7]
    expect tab.texts(css(".left-out")) == ["2 more matches aren't shown."]
    expect offered(tab, "Beurre noir").is_empty() and tab.is_visible("None has that name.")
  })
}

fn found(tab: BrowserTab, typed: Str) -> List<Text> {
  tab.type("Find a preparation", typed)
  tab.texts(css("article h3"))
}

test "both searches ignore spacing, and spaces alone are an empty search" {
  play(() => {
    k = gala().on_sample()
    expect found(k.open(k.bo), " ").size == 7
    k.add_preparation("Crème brûlée", 20, [1, 0, 0, 0])
    (list, reuse) = (k.open(k.bo), k.on_empty_banquet().open_new_preparation())
    cases: List<(Text, List<Text>)> = [
      ("Beurre blanc ", ["Beurre blanc"]),
      (" beurre", ["Beurre blanc"]),
      ("Beurre  blanc", ["Beurre blanc"]),
      ("beurreblanc", ["Beurre blanc"]),
      ("Beurre noir", []),
      ("creme brulee ", ["Crème brûlée"]),
    ]

    for (typed, names) in cases {
      expect found(list, typed) == names and offered(reuse, typed) == names
    }

    expect offered(reuse, " ").size == 8
  })
}

test "a search doesn't bring back a finished card, and an empty one says why there are none" {
  play(() => {
    k = dinner()
    k.claim_three(k.bo, "Jus")
    for at in 0..3 { k.mark_made(k.bo, at) }
    tab = k.open(k.bo)
    tab.click("Hide finished")
    expect found(tab, "jus").is_empty() and tab.texts(css(".empty")) == ["No preparation matches."]
    expect found(tab, " ").is_empty() and tab.texts(css(".empty")) == ["Everything is made."]
  })
}

// ## Drawn searches

// `typed` counts as the same name. `part` is a piece of it, without its accents.
table Dish | listed: Str    | typed: Str           | part: Str {
  stock    | "Stock"        | "STOCK"              | "toc"
  custard  | "Crème brûlée" | "cre\u{300}mebrûlée" | "eme bru"
  sauce    | "Weiße Soße"   | "WEISSE SOSSE"       | "e soß"
}

type Rivals = Int where 7 <= it <= 10
type Gaps = List<(u8, Unseen)> where 1 <= it.size <= 3

fn with_gaps(text: Str, gaps: Gaps) -> Text {
  var pieces = List<Text>()
  for char in text.chars { pieces.push("{char}") }
  for (at, gap) in gaps { pieces.insert(Int(at) % (pieces.size + 1), gap.text) }
  pieces.join("")
}

test "a name finds its own preparation first, and every match is shown or counted" (
  dish: Dish,
  rivals: Rivals,
  gaps: Gaps,
) {
  set_time_limit(5m)
  play(() => {
    k = gala()
    others = List.filled_by(rivals, i => "{dish.listed} {i}")
    matches = others + [Text(dish.listed)]
    for name in matches + ["Rolls"] { k.add_preparation(name, 20, [1, 0]) }
    (list, reuse) = (k.open(k.bo), k.on_empty_banquet().open_new_preparation())
    for (text, in_order) in [
      (dish.typed, [Text(dish.listed)] + others),
      (dish.part, copy matches),
    ] {
      typed = with_gaps(text, gaps)
      expect found(list, typed) == matches and offered(reuse, typed) == in_order[..8]
      left_out = reuse.texts(css(".left-out")).sum(it => it.cut(' ').0.to_int() else -1)
      expect 8 + left_out == matches.size
    }
  })
}
