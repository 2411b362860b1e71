// Every department's phrases, to search and filter.
import fields
import extra/data_table { DataTable, FilterOption }
import ../../src/course { Phrase }
import ./labels { DepartmentBadge, StandingBadge }
import ./layout { Shell }
import ./phrase_forms { AddPhraseButton }
import ./plan { Plan, Standing }

data Row {
  id: Text,
  russian: Text,
  meaning: Text,
  department_id: Text,
  department: Text,
  standing: Standing,
}

Row is fields.Fields

const standings: List<FilterOption> = [
  FilterOption { value: "unlinked", label: "With the tutor" },
  FilterOption { value: "costs", label: "Needs new words" },
  FilterOption { value: "free", label: "Free" },
  FilterOption { value: "planned", label: "In a week" },
  FilterOption { value: "taught", label: "Taught" },
]

view PhrasesScreen() at "/phrases" in Shell {
  live sent = await Server.course.get()
  live plan = Plan(@sent)
  live rows = @sent.phrases.map(phrase => row_for(@plan, phrase))
  live columns = [
    data_table.column("russian", "Phrase", cell_class: "wrap"),
    data_table.column("meaning", "Meaning", cell_class: "wrap"),
    data_table.column("department", "Department", filter: true),
    data_table.column("standing", "Status", options: standings, searchable: false),
  ]
  live table = data_table.table(@rows.reversed(), row => row.id, @columns)

  <title>"Phrases"</title>
  <header>
    <hgroup>
      <h1>"Phrases"</h1><p>"What each department's staff need to say, newest first."</p>
    </hgroup>
    <AddPhraseButton plan={@plan}/>
  </header>
  <DataTable
    table={@table}
    label="All phrases"
    empty="There are no phrases yet. Department heads add them."
  >
    view cell(row, field) {
      match field {
        "russian" => <a class="row-link" lang="ru" href="/phrases/{row.id}">{row.russian}</a>
        "department" => <DepartmentBadge department={@plan.department(row.department_id)}/>
        "standing" => <StandingBadge standing={row.standing}/>
        else => "{row.meaning}"
      }
    }
  </DataTable>
}

fn row_for(plan: Plan, phrase: Phrase) -> Row {
  Row {
    id: phrase.id,
    russian: phrase.wording.russian,
    meaning: phrase.wording.meaning,
    department_id: phrase.department_id,
    department: plan.department(phrase.department_id).name,
    standing: plan.standing(phrase),
  }
}
