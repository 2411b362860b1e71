// The vocabulary, with the week that introduces each word.
import calls
import editing { Draft }
import fields
import icons { Icon }
import extra/data_table { DataTable }
import widgets/dialog
import ../../share/russian
import ../../src/course { Word }
import ../../src/vocabulary
import ./labels { FirstWeek, Introducers }
import ./layout { Field, Shell }
import ./merge_dialog { MergeDialog }
import ./plan { Plan }

data Row { id: Text, spelling: Text, sound: Text, meaning: Text, week: Int?, phrase_count: Int }

Row is fields.Fields

view WordsScreen() at "/words" in Shell {
  live sent = await Server.course.get()
  live plan = Plan(@sent)
  live rows = rows_for(@plan)
  live columns = [
    data_table.column("spelling", "Word"),
    data_table.column("sound", "In Turkish letters"),
    data_table.column("meaning", "Meaning", cell_class: "wrap"),
    data_table.column("introducers", "Brought by", has_data: false),
    data_table.column("week", "First met", searchable: false),
    data_table.column("phrase_count", "Phrases", searchable: false),
    data_table.actions_column("Correct"),
  ]
  live table = data_table.table(@rows, row => row.id, @columns, default_sort: "week")
  var editing_id: Text? = none
  var is_merging = false

  <title>"Words"</title>
  <header>
    <hgroup><h1>"Words"</h1><p>"Each word is new once, however many phrases have it."</p></hgroup>
    if @sent.rights.is_tutor {
      <button on.click={@is_merging = true}><Icon name={icons.merge}/>"Merge two words"</button>
    }
  </header>
  <DataTable
    table={@table}
    label="The vocabulary"
    empty="Words appear here as the tutor links phrases."
  >
    view cell(row, field) {
      match field {
        "spelling" => <span lang="ru">{row.spelling}</span>
        "sound" => <span class="sound">{row.sound}</span>
        "introducers" => <Introducers plan={@plan} word_id={row.id}/>
        "week" => <FirstWeek week={row.week}/>
        "actions" => if @sent.rights.is_tutor and not @plan.is_taught(row.week) {
          <button
            class="ghost icon small"
            aria-label="Correct {row.spelling}"
            on.click={@editing_id = row.id}
          >
            <Icon name={icons.pencil}/>
          </button>
        }
        else => "{@table.cell_text(row, field)}"
      }
    }
  </DataTable>
  if @rows.first_where(it => it.id == @editing_id) is some(row) {
    <WordDialog
      key={row.id}
      word={@plan.word(row.id)}
      is_used={row.phrase_count > 0}
      on.close={@editing_id = none}
    />
  }
  if @is_merging {
    <MergeDialog plan={@plan} on.close={@is_merging = false}/>
  }
}

fn rows_for(plan: Plan) -> List<Row> {
  var counts = Map<Text, Int>()
  for phrase in plan.course.phrases {
    for id in phrase.word_ids { counts.get_or_insert(id, 0) += 1 }
  }

  plan.course.words.map(word => Row {
    id: word.id,
    spelling: word.spelling,
    sound: russian.in_turkish_letters(word.spelling),
    meaning: word.meaning,
    week: plan.firsts.get(word.id),
    phrase_count: counts.get(word.id) else 0,
  })
}

view WordDialog(word: Word, is_used: Bool, on.close) {
  live decision = calls.deciding_on(word)
  var draft = Draft.of(word)

  <dialog.Dialog aria-label="Correction" on.close={on.close()}>
    <form
      edits={edit @draft}
      key={word.id}
      on.submit={
        await Server.vocabulary.correct(word.id, form)
        on.close()
      }
    >
      <h2>"Correct a word"</h2>
      <Field label="Spelling" lang="ru" value={edit @draft.spelling} required/>
      <Field label="What it means" value={edit @draft.meaning} required/>
      <footer>
        <button class="primary">"Save"</button>
        <button type="button" on.click={on.close()}>"Cancel"</button>
        if not is_used {
          <button
            type="button"
            class="danger"
            on.click={await Server.vocabulary.delete(@decision.seen)}
          >
            "Delete"
          </button>
        }
      </footer>
    </form>
  </dialog.Dialog>
}
