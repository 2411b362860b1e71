// The example in README.md, step by step. If one changes, change the other.
import test_tabs { BrowserTab, css, in_row, open_tab, role }
import server/scenarios
import ./account { sign_in_by_form }
import ./hotel { charted }
import ./main { play }

fn become_head_of(tab: BrowserTab, department: Str) {
  tab.click("People")
  tab.click("Department that Admin heads")
  tab.click(role(:option, department))
}

// `meanings` has those of its words that are new to the vocabulary.
fn add_and_link(tab: BrowserTab, text: Str, meaning: Str, meanings: [(Str, Str)]) {
  tab.click("Course")
  tab.click("Add a phrase")
  tab.type("In Russian", text)
  tab.type("What it means", meaning)
  tab.click("Add")
  tab.click("Close")
  tab.click(css("nav a", showing: "To link"))
  expect tab.count(css(".verdict input")) == meanings.size
  for (form, given) in meanings { tab.type("Meaning of {form}", given) }
  tab.click("Save the links of {text}")
  tab.click("Course")
}

test "README.md's example goes from an empty course to a free phrase and a postponement"
    with scenarios, test_tabs {
  play(() => {
    tab = open_tab("/")
    sign_in_by_form(tab, "admin", "a-password")
    tab.click("Departments")
    for name in ["Housekeeping", "Front Office"] {
      tab.type("New department", name)
      tab.click("Add department")
    }

    become_head_of(tab, "Housekeeping")
    meanings = [("вот", "here is"), ("ваш", "your"), ("халат", "robe")]
    add_and_link(tab, "Вот ваш халат", "Here is your robe", meanings)
    expect tab.texts(css(".waiting .status")) == ["Needs 3 new words"]
    tab.click("Place Вот ваш халат")
    tab.click(css(".destinations b", text: "Week 2"))
    tab.click("Place in week 2")
    expect charted(tab) == [0, 3, 0, 0, 0, 0, 0, 0]

    become_head_of(tab, "Front Office")
    add_and_link(tab, "Вот ваш ключ", "Here is your key", [("ключ", "key")])
    expect tab.texts(css(".waiting .status")) == ["Needs 1 new word"]
    tab.click("Place Вот ваш ключ")
    tab.click(css(".destinations b", text: "Week 1"))
    tab.click("Place in week 1")
    expect charted(tab)[..3] == [3, 1, 0]

    add_and_link(tab, "Ваш халат", "Your robe", [])
    expect tab.is_visible("These come free")
    expect tab.texts(css(".free-phrases .status")) == ["Free from week 2"]

    tab.click("Move Вот ваш ключ")
    tab.click(css(".destinations b", text: "Week 3"))
    expect tab.texts(css(".consequences > li")) == [
      "Week 1 would no longer teach 3 → 0 new words вот ваш ключ",
      "Week 2 would have to teach 1 → 3 new words вот ваш for Вот ваш халат Housekeeping",
      "Week 3 would teach 0 → 1 new word ключ",
    ]
    tab.click("Postpone to week 3")
    expect charted(tab)[..3] == [0, 3, 1]
  })
}
