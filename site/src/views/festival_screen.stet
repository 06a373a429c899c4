import icons { Icon }
import router
import ../rules/festival { Festival }
import ../state
import ../wording
import ./festival_form { FestivalForm }
import ./file_actions { FileActions }

pub view FestivalScreen() {
  var is_editing = false
  var is_starting = false

  fn start(started: Festival) {
    state.start_festival(started)
    router.push("?")
  }

  current = state.festival

  <title>"Festival · First Showing"</title>
  <header>
    <hgroup>
      <h1>{current.name}</h1><p>"Its city decides which premieres it can promise."</p>
    </hgroup>
    <div class="row">
      <button on.click={@is_editing = true}><Icon name={icons.pencil}/>"Edit festival"</button>
      <button class="primary" on.click={@is_starting = true}>"Start a new festival"</button>
    </div>
  </header>
  <dl class="facts">
    <div class="card">
      <dt class="eyebrow">"Where"</dt><dd>{wording.full_name_of(:city(current.host))}</dd>
    </div>
    <div class="card">
      <dt class="eyebrow">"When"</dt>
      <dd>"{wording.day(current.opens)} to {wording.day(current.closes)}"</dd>
    </div>
    <div class="card">
      <dt class="eyebrow">"For billing"</dt><dd>{wording.what_counts(current.counting)}</dd>
    </div>
  </dl>
  <FileActions/>
  if @is_editing {
    <FestivalForm
      key="edit"
      current={current}
      on.save={state.set_festival(value)}
      on.close={@is_editing = false}
    />
  }
  if @is_starting {
    <FestivalForm key="new" current={none} on.save={start(value)} on.close={@is_starting = false}/>
  }
}
