import json
import test_tabs { BrowserTab, css, open_tab }
import ./page_helpers { open_small }
import ./plan { Plan }

with test_tabs

const phrases_field = "Phrases, one to a line"

fn saved_plan(tab: BrowserTab) -> Plan { json.decode<Plan>(tab.stored(:local, "plan") else "") }

test "phrases that another tab has saved are replaced only if the parent says so" {
  first = open_small("go")
  first.click("Edit phrases")
  first.type(phrases_field, "go\nhelp")

  second = open_tab("/")
  second.click("Edit phrases")
  second.type(phrases_field, "go\nI want more x9")
  second.click("Save")

  first.click("Save")
  expect saved_plan(first).phrases == "go\nI want more x9"
  first.click("Keep typing")
  expect first.value(phrases_field) == "go\nhelp"
  first.click("Save")
  first.click("Replace it")
  expect saved_plan(first).phrases == "go\nhelp" and not first.is_visible(css("dialog"))
}

test "saving words that weren't retyped keeps one that another tab has added" {
  first = open_small("more juice")
  first.click("Edit words")
  open_tab("/").click("Add “juice”")
  first.click("Save")
  expect first.texts(css(".easel .word")).has("juice") and not first.is_visible(css("dialog"))
}

test "Undo keeps a change that this tab didn't hear of" {
  tab = open_small()
  tab.click("Columns")
  changed = Plan { ..saved_plan(tab), phrases: "I x99" }
  tab.store(:local, "plan", json.encode(changed), is_heard: false)
  tab.click("Undo")
  expect saved_plan(tab) == changed and tab.is_disabled("Undo")
}
