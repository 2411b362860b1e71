// The small pieces that every screen shows phrases with.
import ../../src/departments { Department }
import ./plan { Standing }

pub view DepartmentBadge(department: Department) {
  <span class="badge tinted color-{department.color}">{department.name}</span>
}

pub view StandingBadge(standing: Standing) {
  match standing {
    :unlinked => <span class="status warning">"With the tutor"</span>
    :costs(count) => <span class="status">"Needs {new_word_count(count)}"</span>
    :free(week) => <span class="status success">"Free from week {week}"</span>
    :planned(week) => <span class="status primary">"In week {week}"</span>
    :taught(week) => <span class="status muted">"Taught in week {week}"</span>
  }
}

pub fn new_word_count(count: Int) -> Text { count.with_noun("new word", "new words") }
