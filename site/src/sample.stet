// An invented festival for the first visit, with a film for each thing that the rules can find. Its
// dates follow today's, so that it always has past screenings and bookings to come.
import ./rules/answers { Answer }
import ./rules/continents
import ./rules/days { Day }
import ./rules/festival { Festival }
import ./rules/film { Details, Film, Year }
import ./rules/names { Name }
import ./rules/programme { Programme }
import ./rules/screening { Counting, Place, Screening, public_showings }
import ./rules/section { Condition, Rule, Section }
import ./rules/territory { City, Country }

pub const festival_name = "Douro Lights Film Festival"

const other_cities: List<Name> = ["Lisbon", "Braga", "Coimbra"]

pub fn as_of(today: Day) -> Programme {
  opens = today + 60
  last_year = days.date(today).year - 1
  host = City { name: "Porto", country: "Portugal" }
  Programme {
    festival: Festival {
      name: festival_name,
      host,
      opens,
      closes: opens + 8,
      counting: public_showings,
      answers: answers.of(other_cities.map(name => Answer { name, meaning: :another_city })),
      region: continents.europe,
    },
    sections: sections(last_year),
    films: films(today, opens, last_year),
  }
}

fn sections(last_year: Year) -> List<Section> {
  finished_only = Counting { ..public_showings, unfinished: false }
  rooms_only = Counting { ..public_showings, online: false }
  [
    section_of(1, "Main Competition", finished_only, [
      :premiere(:world, :anywhere),
      :at_least(60),
      :finished_since(last_year),
    ]),
    section_of(2, "Home Ground", public_showings, [:made(:home), :premiere(:country, :anywhere)]),
    section_of(3, "Real Lives", public_showings, [
      :form(:documentary), :premiere(:world, :home), :premiere(:country, :abroad),
    ]),
    section_of(4, "Short Cuts", rooms_only, [:at_most(30), :premiere(:country, :anywhere)]),
    section_of(5, "Panorama", public_showings, [:premiere(:city, :anywhere), :at_least(60)]),
  ]
}

fn section_of(id: Int, name: Name, counting: Counting, rules: [Rule]) -> Section {
  conditions = List.filled_by(rules.size, index => Condition { id: index, rule: rules[index] })
  Section { id, name, counting, conditions }
}

fn venue(name: Name, country: Country) -> Place { :venue(:city(City { name, country })) }

fn films(today: Day, opens: Day, year: Year) -> List<Film> {
  [
    Film {
      id: 1,
      details: Details {
        title: "The Salt Cartographer",
        director: "Inês Valadares",
        countries: ["Portugal", "Cabo Verde"],
        minutes: 104,
        year,
      },
      proposed: opens,
      screenings: [
        Screening {
          id: 1,
          event: "Cast and crew night",
          day: today - 40,
          place: venue("Lisbon", "Portugal"),
          is_private: true,
        },
        Screening {
          id: 2,
          event: "Harbour Days",
          day: opens + 20,
          place: venue("Sydney", "Australia"),
        },
        Screening {
          id: 3,
          event: "Cinema release",
          day: opens + 62,
          place: venue("Lisbon", "Portugal"),
        },
      ],
    },
    Film {
      id: 2,
      details: Details {
        title: "Night Bus to Tromsø",
        director: "Sunniva Aarseth",
        countries: ["Norway"],
        minutes: 97,
        year,
      },
      proposed: opens + 5,
      screenings: [
        Screening {
          id: 1,
          event: "Buyers' preview",
          day: today - 14,
          place: venue("Berlin", "Germany"),
          is_private: true,
        },
        Screening {
          id: 2,
          event: "Nordic Frames",
          day: opens + 3,
          place: venue("Aarhus", "Denmark"),
        },
        Screening {
          id: 3,
          event: "Tejo Open Air",
          day: opens + 45,
          place: venue("Lisbon", "Portugal"),
        },
        Screening { id: 4, event: "Streaming release", day: opens + 90, place: :online_except([]) },
      ],
    },
    Film {
      id: 3,
      details: Details {
        title: "A Grammar of Bees",
        director: "Neža Kovačič",
        form: :documentary,
        countries: ["Slovenia", "Italy"],
        minutes: 82,
        year,
      },
      proposed: opens + 2,
      screenings: [
        Screening {
          id: 1,
          event: "Adriatic Docs",
          day: today - 120,
          place: venue("Trieste", "Italy"),
        },
        Screening {
          id: 2,
          event: "Campus film club",
          day: none,
          place: venue("Coimbra", "Portugal"),
        },
      ],
    },
    Film {
      id: 4,
      details: Details {
        title: "Paper Herons",
        director: "Han Seo-yun",
        form: :animation,
        countries: ["South Korea"],
        minutes: 14,
        year,
      },
      proposed: opens + 1,
      screenings: [
        Screening {
          id: 1,
          event: "Ink and Motion",
          day: today - 150,
          place: venue("Seoul", "South Korea"),
        },
        Screening {
          id: 2,
          event: "Director's channel",
          day: today - 60,
          place: :online_except([]),
        },
      ],
    },
    Film {
      id: 5,
      details: Details {
        title: "The Last Ferryman",
        director: "Duarte Quintela",
        form: :documentary,
        countries: ["Portugal"],
        minutes: 76,
        year,
      },
      proposed: opens + 4,
      screenings: [
        Screening {
          id: 1,
          event: "Autumn Docs",
          day: today - 95,
          place: venue("Lisbon", "Portugal"),
        },
        Screening {
          id: 2,
          event: "Catch-up TV",
          day: opens + 7,
          place: :online_in([:country("Portugal")]),
        },
      ],
    },
    Film {
      id: 6,
      details: Details {
        title: "Marrow",
        director: "Ximena Robledo",
        countries: ["Mexico"],
        minutes: 118,
        year,
      },
      proposed: opens + 6,
      screenings: [
        Screening {
          id: 1,
          event: "Rough Cut Lab",
          day: today - 200,
          place: venue("Oaxaca", "Mexico"),
          is_unfinished: true,
        },
      ],
    },
    Film {
      id: 7,
      details: Details {
        title: "Low Tide Radio",
        director: "Orla Devaney",
        countries: ["Ireland"],
        minutes: 91,
        year,
      },
      proposed: opens + 8,
      screenings: [
        Screening {
          id: 1,
          event: "Atlantic Reels",
          day: today - 130,
          place: venue("Galway", "Ireland"),
        },
        Screening {
          id: 2,
          event: "Rental release",
          day: today - 30,
          place: :online_except([:country("Portugal"), :country("Spain")]),
        },
        Screening {
          id: 3,
          event: "Irish Film Week",
          day: opens - 12,
          place: venue("Braga", "Portugal"),
        },
      ],
    },
    Film {
      id: 8,
      details: Details {
        title: "Seven Winters",
        director: "Amadou Perrin",
        countries: ["France", "Senegal"],
        minutes: 109,
        year,
      },
      proposed: opens + 3,
      screenings: [
        Screening {
          id: 1,
          event: "Cinema release",
          day: today - 180,
          place: venue("Paris", "France"),
        },
        Screening {
          id: 2,
          event: "French Cinema Days",
          day: today - 21,
          place: venue("Porto", "Portugal"),
        },
      ],
    },
  ]
}
