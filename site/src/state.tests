import json
import test_tabs { open_tab }

with test_tabs

test "no control saves over a change to the same thing that this tab hasn't shown yet" {
  set_time_limit(120s)

  // The other tab's edit to the saved text, and the presses here. It lands before the last press.
  edit_and_presses: (Text, Text, List<Text>) = each(
    ("Housewarming", "Attic", ["One more Cookbook"]),
    ("Housewarming", "Attic", ["Add to order", "Wool rug"]),
    (`"alone":[3]`, `"alone":[5]`, ["Use: Pack each Olive oil in a box of its own"]),
    (`"alone":[3]`, `"alone":[5]`, ["Edit: Pack each Olive oil in a box of its own", "Save"]),
    ("Cookbook", "Atlas", ["Catalog", "Edit Cookbook", "Save"]),
    ("Small box", "Tin", ["Catalog", "Edit Small box", "Save"]),
    ("Courier", "Van", ["Catalog", "Edit Courier", "Save"]),
    ("Islands", "Mull", ["Catalog", "Edit Islands", "Save"]),
    ("Islands", "Mull", ["More", "Start an empty shop"]),
  )
  (was, now, presses) = edit_and_presses
  theirs = json.encode(example_shop()).replace(was, now)
  tab = open_tab("/")
  for i, press in presses {
    if i == presses.size - 1 { tab.store(:local, "shop", theirs, is_heard: false) }
    tab.click(press)
  }

  expect tab.stored(:local, "shop") == theirs
  expect tab.is_visible("Another tab has just changed that. Have a look, and try again.")
}
