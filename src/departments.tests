import test_tabs { css }
import server/scenarios
import ./account { joined, signed_in }
import ./main { play }

with scenarios

test "an admin adds departments, each with its own name and color" with test_tabs {
  play(() => {
    admin = signed_in("admin")
    tab = admin.open_tab("/")
    for name in ["Spa", "Front Office", " SPA "] {
      tab.type("New department", name)
      tab.click("Add department")
    }

    expect tab.is_visible("There's already a department with that name.")
    expect tab.texts(css(".department h2")) == ["Spa", "Front Office"]
    expect admin.send(Server.departments.list()).map(it => it.color) == [1, 2]
  })
}

test "nobody else can add a department" with test_tabs {
  play(() => {
    ann = joined("ann")
    expect not ann.open_tab("/").is_visible("Add department")
    expect ann.send(Server.departments.add("Spa")) fails e and e.kind is :forbidden
  })
}
