import icons { Icon }
import widgets/menus
import ../rules/names
import ../rules/section { Section }
import ../state/edits
import ./counting_switches { CountingSwitches }
import ./leaving { AskBeforeLeaving }
import ./rule_menus { Kind, RuleMenus }

pub view SectionEditor(section: Section) {
  // A name or a limit isn't saved until Enter is pressed or the focus leaves its field.
  var is_typing = false

  // A blank name is turned down, and the field goes back to the old one.
  fn rename(typed: Str) {
    if names.read(typed) is some(name) { edits.rename_section(section.id, name) }
  }

  if @is_typing { <AskBeforeLeaving/> }
  <div
    class="card stack"
    on.input={@is_typing = true}
    on.change={@is_typing = false}
    on.focusout={@is_typing = false}
  >
    <div class="top">
      <input
        id="section-name"
        aria-label="Section name"
        value={Text(section.name)}
        on.change={rename(value)}
      />
      <button
        class="ghost icon"
        aria-label="Remove section"
        data-tip="Remove section"
        on.click={edits.remove_section(section.id, section.name)}
      >
        <Icon name={icons.trash}/>
      </button>
    </div>
    <Conditions section={section}/>
    <div>
      <menus.Menu>
        view label() { <Icon name={icons.plus}/> "Add condition" }
        for kind in Kind.all {
          <menus.MenuItem on.click={edits.add_condition(section.id, kind.usual_rule())}>
            {kind.label}
          </menus.MenuItem>
        }
      </menus.Menu>
    </div>
    <CountingSwitches
      legend="These count against a premiere here"
      counting={section.counting}
      on.change={edits.set_counting(section.id, value)}
    />
  </div>
}

view Conditions(section: Section) {
  if section.conditions.is_empty() {
    <p class="muted">"With no conditions, it takes every film."</p>
  }
  <ul tabindex="-1" aria-label="Conditions">
    for index, condition in section.conditions {
      <li class="condition">
        <div class="sentence">
          <span class="lead">
            if index == 0 { "A film must" } else { "and" }
          </span>
          <RuleMenus
            rule={condition.rule}
            on.change={edits.set_rule(section.id, condition.id, value)}
          />
        </div>
        <button
          class="ghost icon"
          aria-label="Remove condition {index + 1}"
          on.click={edits.remove_condition(section.id, condition.id)}
        >
          <Icon name={icons.x}/>
        </button>
      </li>
    }
  </ul>
}
