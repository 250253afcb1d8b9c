// A banquet to try the app on. Each menu's id is its key in the recipes, and a line's is its name.
import time
import ../share/demand { Line, Menu, Recipe }
import ../share/values { BatchSize, Name, Note, PerGuest }
import ./banquets { Details }

pub fn details(now: Moment) -> Details {
  Details {
    name: "Sample: Okafor and Lindqvist wedding",
    date: time.date(now + 72h),
    note: "Ballroom, 7 pm",
  }
}

pub const menus: List<Menu> = [
  Menu { id: "beef", name: "Short rib", guests: 84 },
  Menu { id: "fish", name: "Halibut", guests: 46 },
  Menu { id: "vegan", name: "Mushroom pithivier", guests: 18 },
  Menu { id: "kids", name: "Children", guests: 9 },
]

pub fn lines() -> List<Line> {
  var stock = line("Brown stock", 40, [], "Roast the bones first.")
  stock.recipe.per_batch["Red wine jus"] = 25
  [
    line("Red wine jus", 30, [("beef", 1)], "Reduce by two thirds, and mount at service."),
    line("Beurre blanc", 25, [("fish", 1)], "Contains dairy. Hold it below 55 °C."),
    line("Potato gratin", 24, [("beef", 1), ("fish", 1), ("kids", 1)]),
    line("Dinner rolls", 60, [("beef", 2), ("fish", 2), ("vegan", 2), ("kids", 1)]),
    line("Mushroom duxelles", 20, [("vegan", 1)], "Vegan, so use oil and not butter."),
    line("Poached pears", 40, [("beef", 1), ("fish", 1), ("vegan", 1)]),
    stock,
  ]
}

fn line(name: Name, batch_size: BatchSize, uses: [(Text, PerGuest)], note: Note = "") -> Line {
  recipe = Recipe { name, note, batch_size, per_guest: Map.of(uses, use => copy use) }
  Line { id: name, recipe, started: 0 }
}
