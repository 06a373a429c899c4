// A lane for each premiere shows how it would stand on every day. Each screening's line crosses
// the lanes that it counts in.
import locale
import ../rules/days
import ../rules/film { Film }
import ../rules/premiere { Premiere }
import ../rules/screening { Counting, Screening }
import ../state
import ../wording
import ./timeline_layout { Span }

// This is a pin's width on a phone, in percent.
const pin_clearance = 7.0

// A month's name that began further right than this would be cut off.
const last_label = 95.0

pub view Timeline(film: Film, counting: Counting) {
  live span = timeline_layout.span_around(
    film.proposed,
    film.screenings.filter_map(it => it.day)
      + [state.today, state.festival.opens, state.festival.closes],
  )

  <figure>
    <div
      class="timeline"
      role="img"
      aria-label="A timeline of the premieres above and the screenings below"
    >
      <Pins span={@span} history={film.history()} counting={counting}/>
      <div class="lanes">
        for level in state.festival.levels() {
          <div class="lane">
            <span class="name">{state.festival.name_at(level)}</span>
            if state.festival.premiere(level, counting, film) is some(premiere) {
              <Lane span={@span} premiere={premiere} history={film.screenings}/>
            } else {
              <span class="unused">{wording.not_applicable}</span>
            }
          </div>
        }
        <Band
          span={@span}
          first={state.festival.opens}
          end={state.festival.closes + 1}
          class="festival"
        />
        <div class="today" style.left="{@span.middle_of(state.today)}%"></div>
        <div class="chosen" style.left="{@span.middle_of(film.proposed)}%">
          <span>{locale.date(days.date(film.proposed), style: :month_and_day)}</span>
        </div>
      </div>
      <Months span={@span}/>
    </div>
    <figcaption>
      <span><i class="stretch is-holds"></i>"Would hold"</span>
      <span><i class="stretch is-in_doubt"></i>"In doubt"</span>
      <span><i class="stretch is-lost"></i>"Lost"</span>
      <span><i class="festival"></i>"Festival"</span>
      <span><i class="today"></i>"Today"</span>
      if film.screenings.any(it => it.day is some(day) and not @span.has(day)) {
        <span>"A square pin is further off than the line reaches."</span>
      }
    </figcaption>
  </figure>
}

view Band(span: Span, first: Int, end: Int, ...div) {
  <div style.left="{span.at(first)}%" style.width="{span.at(end) - span.at(first)}%" ...></div>
}

view Lane(span: Span, premiere: Premiere, history: [Screening]) {
  for stretch in span.stretches(premiere, history) {
    <Band
      span={span}
      first={stretch.first}
      end={stretch.end}
      class="stretch is-{stretch.standing.name}"
    />
  }
  for screening in history if premiere.may_count(screening) {
    day = screening.day else continue
    <div class="crossing" style.left="{span.at(day)}%"></div>
  }
}

// `history` is in order, so the undated screenings, which have no pin, are at its end.
view Pins(span: Span, history: [Screening], counting: Counting) {
  dated = history.filter_map(screening => screening.day)
  tiers = timeline_layout.tiers(dated.map(day => span.at(day)), pin_clearance)

  <div class="pins" style.height="{F64(tiers.max() else -1) * 1.5 + 1.9}rem">
    for index, day in dated key index {
      screening = history[index]
      <div
        class="mark"
        style.left="{span.at(day)}%"
        style.height="{F64(tiers[index]) * 1.5 + 0.5}rem"
      >
        <span
          class="pin"
          class.uncounted={not counting.counts(screening)}
          class.beyond={not span.has(day)}
          data-tip={wording.summary(screening)}
        >
          "{index + 1}"
        </span>
      </div>
    }
  </div>
}

view Months(span: Span) {
  <div class="months">
    for day in span.ticks() if span.at(day) < last_label {
      date = days.date(day)
      <span style.left="{span.at(day)}%">
        "{locale.date(date, style: :short_month)} {date.year}"
      </span>
    }
  </div>
}
