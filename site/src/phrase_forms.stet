// The dialogs in which a head adds a phrase and rewords one.
import editing { Draft }
import icons { Icon }
import widgets/dialog
import widgets/toasts
import ../../src/course { Phrase }
import ../../src/departments { Department }
import ../../src/phrases
import ../../src/rows { Wording }
import ./layout { Field, FormButtons }
import ./plan { Plan }

// This draws nothing for someone who heads no department.
pub view AddPhraseButton(plan: Plan) {
  var is_open = false

  if plan.course.rights.department_id is some(id) {
    <button class="primary" on.click={@is_open = true}>
      <Icon name={icons.plus}/>"Add a phrase"
    </button>
    if @is_open {
      <AddDialog department={plan.department(id)} on.close={@is_open = false}/>
    }
  }
}

// It stays open after each phrase, since a head usually comes with a list.
view AddDialog(department: Department, on.close) {
  var draft = Draft<Wording>.blank()

  <dialog.Dialog aria-label="New phrase" on.close={on.close()}>
    <form
      edits={edit @draft}
      key={department.id}
      on.submit={
        _ = await Server.phrases.add(department.id, form)
        form.reset()
        Window.focus("russian")
        toasts.show("Added. The tutor will link it to its words.", kind: :success)
      }
    >
      <h2>"A phrase for {department.name}"</h2>
      <WordingFields wording={edit @draft}/>
      <footer>
        <button class="primary">"Add"</button>
        <button type="button" on.click={on.close()}>"Close"</button>
      </footer>
    </form>
  </dialog.Dialog>
}

pub view RewordDialog(phrase: Phrase, on.close) {
  var draft = Draft.of(phrase.wording)

  <dialog.Dialog aria-label="Rewording" on.close={on.close()}>
    <form
      edits={edit @draft}
      key={phrase.id}
      on.submit={
        await Server.phrases.reword(phrase.id, form)
        on.close()
      }
    >
      <h2>"Reword the phrase"</h2>
      <WordingFields wording={edit @draft}/>
      if not phrase.links.is_empty() {
        <p class="muted">
          "If you change its Russian words, the tutor will have to link it again."
        </p>
      }
      <FormButtons label="Save" on.cancel={on.close()}/>
    </form>
  </dialog.Dialog>
}

view WordingFields(edit wording: Draft<Wording>) {
  <Field
    label="In Russian"
    id="russian"
    lang="ru"
    placeholder="Вот ваш ключ."
    value={edit @wording.russian}
    autocomplete="off"
    required
    autofocus
  />
  <Field label="What it means" value={edit @wording.meaning} autocomplete="off" required/>
  <Field label="When staff say it (optional)" value={edit @wording.note} autocomplete="off"/>
}
