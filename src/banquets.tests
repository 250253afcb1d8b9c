import test_tabs { BrowserTab, css }
import server/scenarios
import ./account { joined }
import ./main { play }

with scenarios, test_tabs

fn add_by_form(tab: BrowserTab, name: Str, date: Str) {
  tab.visit("/")
  tab.click("New banquet")
  tab.type("Name", name)
  tab.type("Date", date)
  tab.click("Add banquet")
}

test "banquets are listed with the soonest first" {
  play(() => {
    tab = joined("cora").open_tab("/")
    expect tab.is_visible("No banquets are coming up.")
    add_by_form(tab, "Gala", "2027-03-09")
    add_by_form(tab, "Wedding", "2027-03-06")
    add_by_form(tab, "Awards", "2027-03-20")
    tab.visit("/")
    expect tab.texts(css("li h2")) == ["Wedding", "Gala", "Awards"]
  })
}
