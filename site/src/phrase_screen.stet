// One phrase, and what can be done with it.
import calls
import icons { Icon }
import router
import widgets/dialog
import ../../share/russian
import ../../src/course { Phrase }
import ../../src/phrases
import ./labels { DepartmentBadge, StandingBadge }
import ./layout { Shell }
import ./move_dialog { MoveDialog }
import ./phrase_forms { RewordDialog }
import ./phrase_words { PhraseWords }
import ./plan { Plan }

view PhraseScreen(id: Text) at "/phrases/{id}" in Shell {
  live sent = await Server.course.get()
  live plan = Plan(@sent)

  if @sent.phrases.first_where(it => it.id == id) is some(phrase) {
    <title>{phrase.wording.russian}</title>
    <PhraseHeader plan={@plan} phrase={phrase}/>
    <PhraseWords plan={@plan} phrase={phrase}/>
  } else {
    <h1>"That phrase has been deleted."</h1>
    <a href="/phrases">"See all the phrases"</a>
  }
}

view PhraseHeader(plan: Plan, phrase: Phrase) {
  <header>
    <div class="stack headline">
      <div class="row">
        <DepartmentBadge department={plan.department(phrase.department_id)}/>
        <StandingBadge standing={plan.standing(phrase)}/>
      </div>
      <h1 lang="ru">{phrase.wording.russian}</h1>
      <p class="sound">{russian.in_turkish_letters(phrase.wording.russian)}</p>
      <p class="meaning">{phrase.wording.meaning}</p>
      if not phrase.wording.note.is_blank() { <p class="muted">{phrase.wording.note}</p> }
    </div>
    if phrase.may_change { <HeadButtons plan={plan} phrase={phrase}/> }
  </header>
}

view HeadButtons(plan: Plan, phrase: Phrase) {
  live decision = calls.deciding_on(phrase)
  var is_rewording = false
  var is_moving = false

  <div class="row">
    if phrase.week is none {
      <button
        class="ghost"
        on.click={
          if await dialog.confirm(
            "Delete “{phrase.wording.russian}”?",
            accept: "Delete it",
            is_destructive: true,
          ) {
            await Server.phrases.delete(@decision.seen)
            router.replace("/phrases")
          }
        }
      >
        <Icon name={icons.trash}/>"Delete"
      </button>
    }
    <button on.click={@is_rewording = true}><Icon name={icons.pencil}/>"Reword"</button>
    if not phrase.links.is_empty() {
      <button class="primary" on.click={@is_moving = true}>
        if phrase.week is none { "Place it in a week" } else { "Move or postpone" }
      </button>
    }
  </div>
  if @is_moving {
    <MoveDialog key={phrase.id} plan={plan} phrase={phrase} on.close={@is_moving = false}/>
  }
  if @is_rewording {
    <RewordDialog phrase={phrase} on.close={@is_rewording = false}/>
  }
}
