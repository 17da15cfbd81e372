import test_tabs { css, role }
import ../helpers/opening { open_sample }
import ../helpers/reading { rows }
import ../helpers/steps { fill }

with test_tabs

test "a mix is saved only once it adds up, and then reprices the site's lines" {
  tab = open_sample()
  tab.click("Sites")
  tab.click("Edit Fjord")
  tab.type("Gas now", "100")
  expect tab.texts(css("dialog output")) == ["200% of 100%", "24.00 g/kWh"]
  tab.click("Save")
  expect tab.has_text(css("dialog"), "The shares have to add up to 100%.")
  tab.type("Hydro now", "")
  tab.click("Use the same mix later")
  expect tab.texts(css("dialog output")) == ["490.00 g/kWh", "490.00 g/kWh"]
  tab.click("Save")

  // At 490 g, 12 kW saves 141.12 kg a day, so 50 t takes 354.3 days.
  tab.click("Statement")
  expect tab.texts(css("#order .verdict strong")) == ["Dec 17, 2027", "Jun 19, 2028"]
}

test "each field of a new site goes where its label says" {
  tab = open_sample()
  tab.click("Sites")
  tab.click("Add a site")
  fill(tab, [
    ("Name", "Isle"), ("Overhead (PUE)", "1.4"), ("Year now", "2027"), ("Year later", "2027"),
  ])
  fill(tab, [("Coal now", "1"), ("Gas now", "2"), ("Biomass now", "3"), ("Solar now", "4")])
  fill(tab, [("Geothermal now", "5"), ("Hydro now", "15"), ("Nuclear now", "30")])
  fill(tab, [("Wind now", "40"), ("Wind later", "100")])
  tab.click("Save")
  expect tab.is_visible("The later mix needs a later year.")
  tab.type("Year later", "2031")
  tab.click("Save")
  expect rows(tab)[2..] == ["Isle 1.40 40.32 g/kWh in 2027 11.00 g/kWh in 2031"]
  expect tab.is_visible(
    role(
      :img,
      "Coal 1%, Gas 2%, Biomass 3%, Solar 4%, Geothermal 5%, Hydro 15%, Nuclear 30%, Wind 40%",
    )
  )
}

test "only a site with no servers can be deleted" {
  tab = open_sample()
  tab.click("Fleet")
  tab.click("Delete Cache")
  tab.click("Sites")
  tab.click("Delete Valley")
  expect tab.is_visible("That site still has servers. Move or delete its groups first.")
  tab.click("Delete Fjord")
  expect rows(tab) == ["Valley 1.25 820.00 g/kWh in 2027 490.00 g/kWh in 2030"]
}
