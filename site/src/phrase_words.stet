// A phrase's words: where staff first meet each, and where they would if the phrase were postponed.
import fields
import icons { Icon }
import extra/data_table
import ../../src/course { Phrase }
import ./labels { FirstWeek, Introducers }
import ./link_form { LinkForm }
import ./plan { Plan }

pub view PhraseWords(plan: Plan, phrase: Phrase) {
  var is_relinking = false
  live is_linking = phrase.may_link and (@is_relinking or phrase.links.is_empty())

  <section class="stack">
    <div class="row">
      <h2>"Its words"</h2>
      if phrase.may_link and not @is_linking {
        <button class="end" on.click={@is_relinking = true}>
          <Icon name={icons.link}/>"Change the links"
        </button>
      }
    </div>
    if @is_linking {
      <LinkForm
        key={phrase.id}
        plan={plan}
        known={plan.dictionary()}
        phrase={phrase}
        on.save={@is_relinking = false}
      >
        if @is_relinking {
          <button type="button" on.click={@is_relinking = false}>"Cancel"</button>
        }
      </LinkForm>
    } else if phrase.links.is_empty() {
      <p class="empty">
        "Once the tutor has linked this phrase to its words, it can go in a week."
      </p>
    } else {
      <WordTable plan={plan} phrase={phrase}/>
    }
  </section>
}

data Row { id: Text, spelling: Text, meaning: Text, week: Int?, week_without: Int? }

Row is fields.Fields

view WordTable(plan: Plan, phrase: Phrase) {
  live columns = [
    data_table.column("spelling", "Word"),
    data_table.column("meaning", "Meaning", cell_class: "wrap"),
    data_table.column("introducers", "Brought by", has_data: false),
    data_table.column("week", "First met"),
    data_table.column(
      "week_without",
      "Without this phrase",
      hidden: plan.standing(phrase) is not :planned(_),
    ),
  ]
  live table = data_table.table(rows_for(plan, phrase), row => row.id, @columns)

  <data_table.Table table={@table} label="The phrase's words">
    view cell(row, field) {
      match field {
        "spelling" => <span lang="ru">{row.spelling}</span>
        "introducers" => <Introducers plan={plan} word_id={row.id}/>
        "week" => <FirstWeek week={row.week}/>
        "week_without" => <FirstWeek week={row.week_without}/>
        else => "{row.meaning}"
      }
    }
  </data_table.Table>
  if @table.page_count > 1 { <data_table.Footer table={@table}/> }
}

fn rows_for(plan: Plan, phrase: Phrase) -> List<Row> {
  without = plan.firsts_if_moved(phrase.id, none)
  phrase.word_ids.map(id => {
    word = plan.word(id)
    Row {
      id,
      spelling: word.spelling,
      meaning: word.meaning,
      week: plan.firsts.get(id),
      week_without: without.get(id),
    }
  })
}
