// One condition, as a sentence that's made of menus.
import ../reasons
import ../rules/days
import ../rules/film { Form, Year }
import ../rules/section { Origin, Rule }
import ../rules/territory { Level }
import ../state

pub table Kind   | label: Str              | verb: Str {
  premiere       | "Premiere"              | "be a premiere for"
  at_least       | "Shortest running time" | "run at least"
  at_most        | "Longest running time"  | "run at most"
  form           | "Form"                  | "be"
  not_form       | "Excluded form"         | "not be"
  made           | "Country of production" | "be made"
  finished_since | "Year of completion"    | "be completed in"
}

// The rule that a new condition of this kind starts as.
pub fn Kind.usual_rule(self) -> Rule {
  match self {
    :premiere => :premiere(:country, :anywhere)
    :at_least => :at_least(60)
    :at_most => :at_most(30)
    :form => :form(:documentary)
    :not_form => :not_form(:documentary)
    :made => :made(:home)
    :finished_since => {
      year = days.date(state.festival.opens).year
      :finished_since(Year.of(year - 1) else year)
    }
  }
}

table kind_of(rule: Rule) -> Kind {
  :premiere(_, _)    => :premiere
  :at_least(_)       => :at_least
  :at_most(_)        => :at_most
  :form(_)           => :form
  :not_form(_)       => :not_form
  :made(_)           => :made
  :finished_since(_) => :finished_since
}

pub view RuleMenus(rule: Rule, on.change: Rule) {
  <select
    aria-label="Kind of condition"
    value={kind_of(rule)}
    on.change={on.change(value.usual_rule())}
  >
    for kind in Kind.all { <option value={kind.name}>{kind.verb}</option> }
  </select>
  match rule {
    :premiere(level, origin) => {
      <LevelMenu level={level} on.change={on.change(:premiere(value, origin))}/>
      <span>"if made"</span>
      <OriginMenu origin={origin} on.change={on.change(:premiere(level, value))}/>
      if level == :international and origin != :abroad {
        <small class="muted">"A home film needs a world premiere instead."</small>
      }
    }
    :at_least(minutes) => {
      <input
        aria-label="Fewest minutes"
        inputmode="numeric"
        value={minutes}
        on.change={on.change(:at_least(value))}
      />
      <span>"minutes"</span>
    }
    :at_most(minutes) => {
      <input
        aria-label="Most minutes"
        inputmode="numeric"
        value={minutes}
        on.change={on.change(:at_most(value))}
      />
      <span>"minutes"</span>
    }
    :form(chosen) => <FormMenu chosen={chosen} on.change={on.change(:form(value))}/>
    :not_form(chosen) => <FormMenu chosen={chosen} on.change={on.change(:not_form(value))}/>
    :made(origin) => <OriginMenu origin={origin} on.change={on.change(:made(value))}/>
    :finished_since(year) => {
      <input
        aria-label="Earliest year"
        inputmode="numeric"
        value={year}
        on.change={on.change(:finished_since(value))}
      />
      <span>"or later"</span>
    }
  }
}

view LevelMenu(level: Level, on.change: Level) {
  <select aria-label="Territory" value={level} on.change={on.change(value)}>
    for choice in state.festival.levels() {
      <option value={choice.name}>
        match choice {
          :world => "the world"
          :international => "international audiences"
          else => "{state.festival.name_at(choice)}"
        }
      </option>
    }
  </select>
}

view OriginMenu(origin: Origin, on.change: Origin) {
  <select aria-label="Where it's made" value={origin} on.change={on.change(value)}>
    for choice in Origin.all {
      <option value={choice.name}>{reasons.made(choice, state.festival.host)}</option>
    }
  </select>
}

view FormMenu(chosen: Form, on.change: Form) {
  <select aria-label="Form of film" value={chosen} on.change={on.change(value)}>
    for choice in Form.all { <option value={choice.name}>{choice.noun}</option> }
  </select>
}
