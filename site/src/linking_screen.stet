// The tutor's queue of phrases that haven't been linked yet, oldest first.
import widgets/toasts
import ./labels { DepartmentBadge }
import ./layout { Shell }
import ./link_form { LinkForm }
import ./plan { Plan }
import ../../src/course

view LinkingScreen() at "/linking" in Shell {
  live sent = await Server.course.get()
  live plan = Plan(@sent)
  live known = @plan.dictionary()
  live queue = @sent.phrases.filter(phrase => phrase.links.is_empty())

  <title>"Phrases to link"</title>
  <header>
    <hgroup>
      <h1>"Phrases to link"</h1>
      <p>
        "Give each word its dictionary form, so that it counts once however it ends. Clear one that shouldn't count, such as a name."
      </p>
    </hgroup>
  </header>
  if @queue.is_empty() {
    <p class="empty">"There's nothing to link. New phrases will appear here."</p>
  }
  for phrase in @queue {
    <article class="card stack">
      <div class="row">
        <hgroup>
          <h2 lang="ru">{phrase.wording.russian}</h2>
          <p>{phrase.wording.meaning}</p>
        </hgroup>
        <span class="end">
          <DepartmentBadge department={@plan.department(phrase.department_id)}/>
        </span>
      </div>
      if phrase.may_link {
        <LinkForm
          plan={@plan}
          known={@known}
          phrase={phrase}
          on.save={toasts.show("Linked. Its department can now place it.", kind: :success)}
        />
      }
    </article>
  }
}
