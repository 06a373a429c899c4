import icons { Icon }
import router
import ../rules/festival { Festival }
import ../state
import ../wording
import ./city_questions { CityNames }
import ./festival_form { FestivalForm }
import ./file_actions { FileActions }

pub view FestivalScreen() {
  // The festival as it was when its form was opened.
  var editing: Festival? = none
  var is_starting = false

  current = state.festival

  <title>"Festival · First Showing"</title>
  <header>
    <hgroup>
      <h1>{current.name}</h1><p>"Its city decides which premieres it can promise."</p>
    </hgroup>
    <div class="row">
      <button on.click={@editing = current}><Icon name={icons.pencil}/>"Edit festival"</button>
      <button class="primary" on.click={@is_starting = true}>"Start a new festival"</button>
    </div>
  </header>
  <dl class="facts">
    <div class="card">
      <dt class="eyebrow">"Where"</dt><dd>{wording.full_name_of(:city(current.host))}</dd>
    </div>
    if current.region is some(region) {
      <div class="card">
        <dt class="eyebrow">"Region"</dt>
        <dd>"{region.name}, {region.countries.size.with_noun("country", "countries")}"</dd>
      </div>
    }
    <div class="card">
      <dt class="eyebrow">"When"</dt>
      <dd>"{wording.day(current.opens)} to {wording.day(current.closes)}"</dd>
    </div>
    <div class="card">
      <dt class="eyebrow">"For billing"</dt><dd>{wording.what_counts(current.counting)}</dd>
    </div>
  </dl>
  <CityNames/>
  <FileActions/>
  if @editing is some(opened) {
    <FestivalForm key="edit" current={opened} on.close={@editing = none}/>
  }
  if @is_starting {
    <FestivalForm
      key="new"
      current={none}
      on.save={router.push("?")}
      on.close={@is_starting = false}
    />
  }
}
