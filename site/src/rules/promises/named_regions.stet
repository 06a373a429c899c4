// Naming a region in a release is only a shorter way to enter its countries.
import ../answers { Host, Question }
import ../area { Area }
import ../assessment { assess }
import ../days { Day }
import ../festival { Festival }
import ../film { Film }
import ../premiere { Premiere }
import ../release { Block, Reach }
import ../screening { Place, Screening }
import ../section { Section }
import ../territory { Country, Territory }

pub proof fn a_region_counts_where_its_countries_would(
  plain: Place,
  named: Place,
  area: Area,
  host: Host,
) {
  require spells_out(plain, named)
  claim area.presence_of(named, host) == area.presence_of(plain, host)

  match (plain, named) {
    (:online_in(listed), :online_in(entries)) => the_same_territories(listed, entries)
    (:online_except(listed), :online_except(entries)) => the_same_countries(listed, entries)
    else => {}
  }
}

pub proof fn a_region_changes_no_question(
  plain: Place,
  named: Place,
  host: Host,
  question: Question,
) {
  require spells_out(plain, named)
  claim named.questions(host).has(question) == plain.questions(host).has(question)

  a_region_counts_where_its_countries_would(plain, named, :within(:city(host.city)), host)
}

pub proof fn a_region_changes_no_premiere(
  plain: List<Screening>,
  named: List<Screening>,
  premiere: Premiere,
  day: Day,
) {
  require spells_out_each(plain, named)
  claim every i in 0..named.size {
    premiere.effect_of(named[i], day) == premiere.effect_of(plain[i], day)
  }

  claim premiere.standing(named, day) == premiere.standing(plain, day)

  prove every i in 0..named.size {
    premiere.area.presence_of(named[i].place, premiere.host)
      == premiere.area.presence_of(plain[i].place, premiere.host)
  } by {
    a_region_counts_where_its_countries_would(
      plain[i].place,
      named[i].place,
      premiere.area,
      premiere.host,
    )
  }
}

pub proof fn a_region_changes_no_verdict(
  plain: Film,
  named: Film,
  festival: Festival,
  sections: List<Section>,
) {
  require plain.details == named.details and plain.proposed == named.proposed
  require spells_out_each(plain.screenings, named.screenings)
  claim every section in sections {
    section.verdict(named, festival) == section.verdict(plain, festival)
  }

  claim assess(named, festival, sections) == assess(plain, festival, sections)

  prove every premiere: Premiere {
    premiere.standing(named.screenings, named.proposed)
      == premiere.standing(plain.screenings, named.proposed)
  } by {
    a_region_changes_no_premiere(plain.screenings, named.screenings, premiere, named.proposed)
  }
}

proof fn the_same_territories(listed: List<Reach>, entries: List<Reach>) {
  require lists_the_same(listed, entries)
  claim every part: Territory {
    release.territories(listed).has(part) == release.territories(entries).has(part)
  }

  prove every part: Territory {
    release.territories(listed).has(part) == release.territories(entries).has(part)
  } by {
    cases part
  }
}

proof fn the_same_countries(listed: List<Block>, entries: List<Block>) {
  require blocks_the_same(listed, entries)
  claim every country: Country {
    release.countries(listed).has(country) == release.countries(entries).has(country)
  }
}

// `plain` has each country of `named`'s regions in their place, in any order, and the same other
// entries.
spec fn spells_out(plain: Place, named: Place) -> Bool {
  match (plain, named) {
    (:online_in(listed), :online_in(entries)) => lists_the_same(listed, entries)
    (:online_except(listed), :online_except(entries)) => blocks_the_same(listed, entries)
    else => plain == named
  }
}

spec fn spells_out_each(plain: [Screening], named: [Screening]) -> Bool {
  plain.size == named.size and every i in 0..named.size {
    plain[i] == Screening { ..named[i], place: plain[i].place }
      and spells_out(plain[i].place, named[i].place)
  }
}

spec fn lists_the_same(listed: [Reach], entries: [Reach]) -> Bool {
  has_all = every entry in entries {
    if entry is :region(region) {
      every country in region.countries { listed.has(:country(country)) }
    } else {
      listed.has(entry)
    }
  }

  has_all and every one in listed {
    match one {
      :region(_) => false
      :country(country) => entries.has(one)
        or any it in entries { it is :region(region) and region.countries.has(country) }
      else => entries.has(one)
    }
  }
}

spec fn blocks_the_same(listed: [Block], entries: [Block]) -> Bool {
  has_all = every entry in entries {
    if entry is :region(region) {
      every country in region.countries { listed.has(:country(country)) }
    } else {
      listed.has(entry)
    }
  }

  has_all and every one in listed {
    one is :country(country)
      and (entries.has(one)
        or any it in entries { it is :region(region) and region.countries.has(country) })
  }
}
