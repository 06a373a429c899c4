import ./fixtures { faro, in_porto, lisbon, paris }
import ./release { Block }

fn abroad(made_in: [Country], place: Place) -> Presence {
  Area.abroad(made_in).presence_of(place, in_porto.as_host())
}

test "a showing is abroad if it's outside every country of production" {
  (place, expected) = each(
    (Place.venue(:city(paris)), Presence.outside),
    (:venue(:country("Italy")), :outside),
    (:venue(:country("Spain")), :inside),
    (:venue(:city(faro)), :inside),
    (:venue(:world), :unknown),
    (:online_in([:city(paris), :country("Italy")]), :outside),
    (:online_in([:country("France"), :city(lisbon)]), :inside),
    (:online_in([:world]), :inside),
    (:online_except([:country("Portugal")]), :inside),
  )
  expect abroad(["France", "Italy"], place) == expected
}

test "a worldwide release is abroad unless it's blocked in every other country" {
  others = territory.countries.filter(it => it != "France").map(it => Block.country(it))
  expect abroad(["France"], :online_except(others)) == :outside
  expect abroad(["France"], :online_except(others[1..])) == :inside
}

test "if a film's countries aren't known, only the host's country is sure to be abroad" {
  (place, expected) = each(
    (Place.venue(:city(lisbon)), Presence.inside),
    (:venue(:city(paris)), :unknown),
    (:venue(:world), :unknown),
    (:online_except([]), :inside),
    (:online_except([:country("Portugal")]), :unknown),
  )
  expect abroad([], place) == expected
}

test "a showing is in a region if it reached any part of it" {
  (place, expected) = each(
    (Place.venue(:city(faro)), Presence.inside),
    (:venue(:country("Spain")), :inside),
    (:venue(:city(paris)), :outside),
    (:venue(:world), :unknown),
    (:online_in([:country("France"), :city(fixtures.madrid)]), :inside),
    (:online_in([:country("France")]), :outside),
    (:online_except([:country("Portugal")]), :inside),
    (:online_except([:country("Spain"), :country("Peru"), :country("Portugal")]), :outside),
  )
  expect Area.region(fixtures.iberia).presence_of(place, in_porto.as_host()) == expected
}

test "a region that a release names counts by its own countries, whatever it's called" {
  earlier = Region { ..fixtures.iberia, countries: Set.of(["Portugal"]) }
  in_region = Area.region(fixtures.iberia)
  expect in_region.presence_of(:online_except([:region(fixtures.iberia)]), in_porto.as_host())
    == :outside
  expect in_region.presence_of(:online_except([:region(earlier)]), in_porto.as_host()) == :inside
  expect abroad(["Spain"], :online_in([:region(fixtures.iberia)])) == :inside
  expect abroad(["Spain", "Portugal"], :online_in([:region(fixtures.iberia)])) == :outside
}
