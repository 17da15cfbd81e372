import ./machines { Machine }
import ./samples { date, fjord, from_july, sample_plan, swift, web }

fn summary(plan: Plan) -> List<Text> {
  plan.order_lines()
    .map(it => "{it.line.group.name} at {it.line.site.name}: {it.line.count} {it.line.model.name}")
}

test "each ordered group has one line, at its own site" {
  var plan = sample_plan()
  plan.replace("web", from_july("furnace"))
  expect summary(plan) == ["Web at Valley: 10 Furnace", "Cache at Fjord: 25 Swift"]
}

test "the counts follow the work and the headroom" {
  var plan = sample_plan()
  plan.put_group("web", Group { ..web, peak_work: 6000 })
  plan.set_headroom(50)
  expect summary(plan) == ["Web at Valley: 23 Swift", "Cache at Fjord: 30 Swift"]
}

test "a site or a model can be deleted only once nothing uses it" {
  var plan = sample_plan()
  expect plan.delete_site("fjord") fails Refusal.site_in_use
  expect plan.delete_model("swift") fails Refusal.model_in_use
  plan.delete_group("cache")
  plan.keep("web")
  plan.delete_site("fjord")
  plan.delete_model("swift")
  expect plan.order.is_empty()
    and plan.sites.keys() == ["valley"]
    and plan.models.keys() == ["furnace"]
}

test "nothing can refer to what isn't there" {
  var plan = sample_plan()
  expect plan.put_group("new", Group { ..web, site_id: "moon" }) fails Refusal.missing
  expect plan.replace("web", from_july("abacus")) fails Refusal.missing
  expect plan.replace("nobody", from_july("swift")) fails Refusal.missing
  expect plan == sample_plan()
}

test "a saved plan reads back, unless it has been made to break a rule" {
  text = json.encode(sample_plan())
  expect json.try_decode<Plan>(text) == sample_plan()
  (good, bad) = each(
    (`"model_id":"swift"`, `"model_id":"abacus"`),
    (`"site_id":"fjord"`, `"site_id":"moon"`),
    (`"coal":100`, `"coal":99`),
    (`"capacity":400`, `"capacity":0`),
    (`"headroom":25`, `"headroom":25,"budget":-1`),
    (`"life_years":3`, `"life_years":3,"price":0`),
    (`"start":"2027-07-01"`, `"start":"2027-07-01","own_count":0`),
    (`"start":"2027-07-01"`, `"start":"2027-07-01","own_count":1000001`),
  )
  expect json.try_decode<Plan>(text.replace(good, bad)) is none
}

test "a group remembers its date while it's kept, and until it's replaced or deleted" {
  var plan = sample_plan()
  for id in ["web", "web", "cache", "batch"] { plan.keep(id) }
  expect plan.remembered.keys() == ["web", "cache"] and plan.start_of("web") == date("2027-07-01")
  expect json.try_decode<Plan>(json.encode(plan)) == plan
  plan.replace("web", Purchase { model_id: "swift", start: date("2030-01-01") })
  plan.delete_group("cache")
  expect plan.remembered.is_empty() and plan.start_of("web") == date("2030-01-01")
}

test "an own count is saved, and outlasts an edit, even one that makes it too few for a while" {
  var plan = sample_plan()
  plan.replace("web", Purchase { ..from_july("swift"), own_count: 30 })
  expect json.try_decode<Plan>(json.encode(plan)) == plan
  plan.put_site("valley", fjord)
  plan.set_headroom(50)
  expect summary(plan)[0] == "Web at Fjord: 30 Swift"
  match each(0..3) {
    0 => plan.set_headroom(51)
    1 => plan.put_group("web", Group { ..web, peak_work: 8001 })
    else => plan.put_model("swift", Model {
      ..swift,
      machine: Machine { ..swift.machine, capacity: 399 },
    })
  }

  expect summary(plan)[0] == "Web at Fjord: 31 Swift"
  plan.set_headroom(0)
  expect summary(plan)[0] == "Web at Fjord: 30 Swift"
}

test "no two models may share a name, but groups and sites may" {
  var plan = sample_plan()
  expect plan.put_model("new", Model { ..swift, name: " SWIFT" }) fails Refusal.name_taken
  expect plan == sample_plan()
  plan.put_group("twin", web)
  plan.put_site("twin", fjord)
  expect plan.groups["twin"].name == "Web" and plan.sites["twin"].name == "Fjord"
}
