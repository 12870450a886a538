fn listing(name: Str, uplink: Str, backup_uplinks: [Text] = []) -> Listing {
  Listing { name, uplink, backup_uplinks }
}

test "uplinks are followed in whatever order they're listed" {
  network = Network([
    listing("hill", "fibre", ["microwave"]),
    listing("lake", "fibre"),
    listing("fibre", "internet"),
    listing("microwave", "internet"),
  ])
  expect network.find("hill") == 1 and network.find("internet") is none
  expect network.main_route(1) == [1, 3]
  expect network.serving(Access { tower: 1 }).sorted() == [0, 1, 3, 4]
  expect network.serving(Access { tower: 2 }).sorted() == [0, 2, 3]
  expect network.serving(Access { tower: 2, backup_towers: [1] }).sorted() == [0, 1, 2, 3, 4]
}

test "backups may lead in a circle, but main uplinks may not" {
  _ = Network([listing("hill", "internet", ["lake"]), listing("lake", "internet", ["hill"])])
  expect Network([listing("hill", "lake", ["internet"]), listing("lake", "hill")]) fails Mistake {
    listing: 0,
    ..,
  }
}

test "a wrong listing is refused" {
  wrong = each(
    listing("hill", "internet"),
    listing("internet", "hill"),
    listing("lake", "lake"),
    listing("lake", "fibre"),
    listing("lake", "hill", ["fibre"]),
  )
  expect Network([listing("hill", "internet"), wrong]) fails Mistake { listing: 1, .. }
}
