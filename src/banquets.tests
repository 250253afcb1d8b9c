import test_tabs { BrowserTab, css }
import server/scenarios
import ./main { play }
import ./people { invited }

with scenarios, test_tabs

fn add_by_form(tab: BrowserTab, name: Str, date: Str) {
  tab.visit("/")
  tab.click("New banquet")
  tab.type("Name", name)
  tab.type("Date", date)
  tab.click("Add banquet")
}

test "banquets are listed with the soonest first" {
  play(() => {
    tab = invited("cora", :coordinator).0.open_tab("/")
    expect tab.is_visible("No banquets are coming up.")
    add_by_form(tab, "Gala", "2027-03-09")
    add_by_form(tab, "Wedding", "2027-03-06")
    add_by_form(tab, "Awards", "2027-03-20")
    tab.visit("/")
    expect tab.texts(css("li h2")) == ["Wedding", "Gala", "Awards"]
  })
}

test "a cook isn't offered a new banquet, and can't add one" {
  play(() => {
    (bo, _) = invited("bo", :cook)
    expect not bo.open_tab("/").is_visible("New banquet")
    details = Details { name: "Gala", date: time.Date { year: 2027, month: 3, day: 9 } }
    expect bo.send(Server.banquets.add(details)) fails e and e.kind is :forbidden
  })
}
