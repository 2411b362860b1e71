// Where the tutor sets the limit and the calendar.
import editing { Draft }
import icons { Icon }
import widgets/dialog
import ../../src/rows { Settings }
import ../../src/teaching
import ./layout { Field, FormButtons }

pub view SettingsButton(settings: Settings) {
  var is_open = false

  <button on.click={@is_open = true}><Icon name={icons.sliders_horizontal}/>"Settings"</button>
  if @is_open {
    <SettingsDialog settings={settings} on.close={@is_open = false}/>
  }
}

view SettingsDialog(settings: Settings, on.close) {
  var draft = Draft.of(settings)

  <dialog.Dialog aria-label="Course settings" on.close={on.close()}>
    <form
      edits={edit @draft}
      key={1}
      on.submit={
        await Server.teaching.change_settings(form)
        on.close()
      }
    >
      <h2>"The limit and the calendar"</h2>
      <Field label="New words a week" type="number" value={edit @draft.limit} required/>
      <Field label="Weeks in the course" type="number" value={edit @draft.week_count} required/>
      <Field label="First lesson (optional)" type="date" value={edit @draft.starts_on}/>
      <p class="muted">"Weeks that have been taught stay as they are."</p>
      <FormButtons label="Save" on.cancel={on.close()}/>
    </form>
  </dialog.Dialog>
}
