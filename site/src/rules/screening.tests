import ./fixtures { faro, in_porto, lisbon, oporto, paris, porto, shown, shown_in }
import ./region { Region }

// Returns the place's presence in the world, in Portugal and in Porto.
fn around_porto(place: Place) -> List<Presence> {
  fixtures.around_porto.map(territory => place.presence_in(territory, in_porto.as_host()))
}

test "a screening in a city counts for its country and the world" {
  expect around_porto(:venue(:city(porto))) == [:inside, :inside, :inside]
  expect around_porto(:venue(:city(lisbon))) == [:inside, :inside, :outside]
  expect around_porto(:venue(:city(paris))) == [:inside, :outside, :outside]
}

test "a screening whose city isn't known may have been in any that it could" {
  expect around_porto(:venue(:country("Portugal"))) == [:inside, :inside, :unknown]
  expect around_porto(:venue(:country("France"))) == [:inside, :outside, :outside]
  expect around_porto(:venue(:world)) == [:inside, :unknown, :unknown]
}

test "a name counts in the host city as it's answered, and may be that city until then" {
  (city, in_town) = each(
    (oporto, Presence.inside),
    (City { name: " OPÔRTO ", country: "Portugal" }, Presence.inside),
    (lisbon, Presence.outside),
    (faro, Presence.unknown),
    (City { name: "?", country: "Portugal" }, Presence.unknown),
  )
  expect around_porto(:venue(:city(city))) == [:inside, :inside, in_town]
  expect around_porto(:online_in([:city(lisbon), :city(city)])) == [:inside, :inside, in_town]
  expect around_porto(:online_in([:city(city), :country("Portugal")]))
    == [:inside, :inside, :inside]
  expect around_porto(:venue(:city(City { ..city, country: "Brazil" })))
    == [:inside, :outside, :outside]
}

test "an online release counts in every territory that it reached" {
  expect around_porto(:online_in([:country("Spain"), :country("Portugal")]))
    == [:inside, :inside, :inside]
  expect around_porto(:online_in([:city(lisbon)])) == [:inside, :inside, :outside]
  expect around_porto(:online_in([:country("France")])) == [:inside, :outside, :outside]
  expect around_porto(:online_except([])) == [:inside, :inside, :inside]
  expect around_porto(:online_except([:country("France")])) == [:inside, :inside, :inside]
  expect around_porto(:online_except([:country("France"), :country("Portugal")]))
    == [:inside, :outside, :outside]
}

test "a screening counts unless it's of a kind that's left out" (counting: Counting) {
  public = shown_in(paris, 10)
  link = shown(:online_except([]), 10)
  expect counting.counts(public)
  expect counting.counts(Screening { ..public, is_private: true }) == counting.private
  expect counting.counts(Screening { ..public, is_unfinished: true }) == counting.unfinished
  expect counting.counts(link) == counting.online
  expect counting.counts(Screening { ..link, is_private: true })
    == (counting.private and counting.online)
}

test "a region that's reached or blocked stands for each of its countries, and no other" {
  (iberia, far) = (fixtures.iberia, Region { name: "Andes", countries: Set.of(["Peru", "Chile"]) })
  expect around_porto(:online_in([:region(iberia)])) == [:inside, :inside, :inside]
  expect around_porto(:online_in([:region(far)])) == [:inside, :outside, :outside]
  expect around_porto(:online_in([:region(far), :city(faro)])) == [:inside, :inside, :unknown]
  expect around_porto(:online_except([:region(iberia)])) == [:inside, :outside, :outside]
  expect around_porto(:online_except([:region(far)])) == [:inside, :inside, :inside]
}
