// The hotel's departments, and how much each gains from the others. An admin sets them up here.
import calls
import editing { Draft }
import icons { Icon }
import locale
import widgets/dialog
import widgets/menus
import ../../src/course
import ../../src/departments { Department }
import ./layout { Field, FormButtons, Shell }
import ./plan { Plan }

view DepartmentsScreen() at "/departments" in Shell {
  live sent = await Server.course.get()
  live plan = Plan(@sent)
  live is_admin = @sent.rights.is_admin

  <title>"Departments"</title>
  <header>
    <hgroup>
      <h1>"Departments"</h1><p>"A word that one department brings is free for all the others."</p>
    </hgroup>
    if @is_admin { <NewDepartmentForm/> }
  </header>
  if @sent.departments.is_empty() {
    <p class="empty">"There are no departments yet. An admin adds them here."</p>
  }
  <div class="cards">
    for department in @sent.departments {
      <DepartmentCard plan={@plan} department={department} may_edit={@is_admin}/>
    }
  </div>
}

view NewDepartmentForm() {
  <form
    class="row"
    on.submit={
      _ = await Server.departments.add(form)
      form.reset()
    }
  >
    <div>
      <input name="name" aria-label="New department" placeholder="New department" required/>
    </div>
    <button class="primary">"Add department"</button>
  </form>
}

view DepartmentCard(plan: Plan, department: Department, may_edit: Bool) {
  live decision = calls.deciding_on(department)
  var is_renaming = false

  action remove() {
    skip if running

    if await dialog.confirm(
      "Remove {department.name}?",
      accept: "Remove it",
      is_destructive: true,
    ) {
      await Server.departments.remove(@decision.seen)
    }
  }

  <article class="card stack department color-{department.color}">
    <div class="row">
      <hgroup>
        <h2>{department.name}</h2>
        <p class="heads">
          if department.heads.is_empty() {
            "No head yet"
          } else {
            "Headed by {locale.list(department.heads)}"
          }
        </p>
      </hgroup>
      if may_edit {
        <menus.Menu class="ghost icon end" aria-label="Change {department.name}">
          view label() { <Icon name={icons.ellipsis}/> }
          <menus.MenuLink href="/people">"Choose its heads"</menus.MenuLink>
          <menus.MenuItem on.click={@is_renaming = true}>"Rename"</menus.MenuItem>
          <menus.MenuItem on.click={remove()}>"Remove"</menus.MenuItem>
        </menus.Menu>
      }
    </div>
    if @is_renaming {
      <RenameForm department={department} on.close={@is_renaming = false}/>
    }
    <Figures plan={plan} department_id={department.id}/>
  </article>
}

// A word is free if staff meet it in an earlier week than the department's own first use of it.
view Figures(plan: Plan, department_id: Text) {
  live own = plan.course.phrases.filter(phrase => phrase.department_id == department_id)
  live placed = @own.filter(phrase => phrase.week is not none)
  live used = Set.of(@placed.flat_map(phrase => phrase.word_ids)).size
  live brought = Set.of(@placed.flat_map(phrase => plan.new_word_ids(phrase))).size

  <dl class="figures">
    <div><dt>"Phrases in weeks"</dt><dd>"{@placed.size}"</dd></div>
    <div><dt>"Phrases waiting"</dt><dd>"{@own.size - @placed.size}"</dd></div>
    <div><dt>"Words that it brings"</dt><dd>"{@brought}"</dd></div>
    <div><dt>"Words free from others"</dt><dd>"{@used - @brought}"</dd></div>
  </dl>
}

view RenameForm(department: Department, on.close) {
  var draft = Draft.of(department.name)

  <form
    edits={edit @draft}
    key={department.id}
    on.submit={
      await Server.departments.rename(department.id, form)
      on.close()
    }
  >
    <Field label="New name" value={edit @draft} required autofocus/>
    <FormButtons label="Save" on.cancel={on.close()}/>
  </form>
}
