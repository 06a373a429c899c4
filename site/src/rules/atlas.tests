import ./fixtures { lisbon, porto, shown, shown_in }

test "each territory is listed once, after the host" {
  respelled = City { name: "PORTO", country: "Portugal" }
  found =
    of([shown(:online_except(["Spain"]), 1), shown_in(lisbon, 2), shown_in(respelled, 3)], porto)
  expect found.keys() == ["Portugal", "Spain"]
  expect found.get("Portugal") == [porto, lisbon]
}
