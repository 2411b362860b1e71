// The people in the scenes, and shortcuts for what they do.
import server/scenarios { TestClient }
import ./account { signed_in }
import ./course { Course, Phrase }
import ./departments
import ./people { invited }
import ./phrases
import ./rows { Wording }

pub data Head { client: TestClient, user_id: Text, department_id: Text }

// Ann heads the Front Office, and Bo heads Housekeeping.
pub data Hotel { admin: TestClient, tutor: TestClient, ann: Head, bo: Head }

pub fn Hotel.new() -> Hotel {
  admin = signed_in("admin")
  (ann, bo) = (new_head(admin, "Ann", "Front Office"), new_head(admin, "Bo", "Housekeeping"))
  Hotel { admin, tutor: invited("Olga", :tutor).0, ann, bo }
}

pub fn new_head(admin: TestClient, name: Str, department: Str) -> Head {
  (client, user_id) = invited(name)
  department_id = admin.send(Server.departments.add(department))
  admin.send(Server.people.set_department(user_id, department_id))
  Head { client, user_id, department_id }
}

pub fn Hotel.saved(self) -> Course { @admin.send(Server.course.get()) }

// A phrase as this person's page has it now.
pub fn seen_by(client: TestClient, id: Str) -> Phrase {
  all = client.send(Server.course.get()).phrases
  all.first_where(phrase => phrase.id == id) else panic("there's no such phrase")
}

pub fn Head.add(self, russian: Str, meaning: Str = "Some meaning") -> Text {
  @client.send(Server.phrases.add(@department_id, Wording { russian, meaning }))
}
