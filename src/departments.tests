import test_tabs { css, role }
import server/scenarios
import ./account { signed_in }
import ./hotel { Hotel }
import ./main { play }
import ./people { invited, invited_member }

with scenarios

test "an admin adds departments, each with its own name and color" with test_tabs {
  play(() => {
    admin = signed_in("admin")
    tab = admin.open_tab("/departments")
    for name in ["Spa", "Front Office", " SPA "] {
      tab.type("New department", name)
      tab.click("Add department")
    }

    expect tab.is_visible("There's already a department with that name.")
    expect tab.texts(css(".department h2")) == ["Spa", "Front Office"]
    expect admin.send(Server.departments.list()).map(it => it.color) == [1, 2]
  })
}

test "nobody else can add a department" with test_tabs {
  play(() => {
    ann = invited_member("ann")
    expect not ann.open_tab("/departments").is_visible("Add department")
    expect ann.send(Server.departments.add("Spa")) fails e and e.kind is :forbidden
  })
}

test "a department shows its heads until they step down or leave" with test_tabs {
  play(() => {
    admin = signed_in("admin")
    _ = admin.send(Server.departments.add("Spa"))
    _ = admin.send(Server.departments.add("Bar"))
    for name in ["ann", "bo"] { _ = invited_member(name) }
    (people, cards) = (admin.open_tab("/people"), admin.open_tab("/departments"))
    for name in ["ann", "bo"] {
      people.click("Department that {name} heads")
      people.click(role(:option, "Spa"))
    }

    cards.reload()
    expect cards.texts(css(".heads")) == ["Headed by ann and bo", "No head yet"]

    people.click("Disable ann")
    people.click("Department that bo heads")
    people.click(role(:option, "None"))
    cards.reload()
    expect cards.texts(css(".heads")) == ["No head yet", "No head yet"]
  })
}

test "an admin renames a department, and removes it along with its headship" with test_tabs {
  play(() => {
    (admin, (_, ann_id)) = (signed_in("admin"), invited("ann"))
    spa = admin.send(Server.departments.add("Spa"))
    admin.send(Server.people.set_department(ann_id, spa))
    tab = admin.open_tab("/departments")
    tab.click("Change Spa")
    tab.click("Rename")
    tab.type("New name", "Hamam")
    tab.click("Save")
    tab.click("Change Hamam")
    tab.click("Remove")
    tab.click("Remove it")
    expect tab.count(css(".department")) == 0
    expect admin.send(Server.people.list()).all(person => person.department_id is none)
    expect admin.send(Server.people.set_department(ann_id, spa)) fails e
      and e.message == "That department has been removed."
  })
}

test "each department shows the words that it brings, and those that it gets free" with test_tabs {
  play(() => {
    tab = Hotel.with_plan().tutor.open_tab("/departments")

    // The Front Office gets готов free, and Housekeeping gets вот. Both bring ваш, in the same
    // week.
    expect tab.texts(css(".color-1 dd")) == ["2", "2", "3", "1"]
    expect tab.texts(css(".color-2 dd")) == ["3", "2", "4", "1"]
  })
}
