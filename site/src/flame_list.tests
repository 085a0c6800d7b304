import test_tabs { css }
import ./helpers/player { continued }
import ./helpers/reader { await_ending }
import ./rules/annal { made_up }
import ./rules/festival { morning_after }

with test_tabs

// The id of the row that each of these flames is listed under, for the test of a whole festival.
pub fn listed_parents(chronicle: Chronicle, shown: [Int]) -> List<Text?> {
  listed = outline_of(chronicle, shown)
  shown.map(id => trees.parent_id(listed, trees.find(listed, "{id}") else panic("it's listed")))
}

test "the list reaches a flame that's more than 200 generations from the match" {
  set_time_limit(5m)
  tab = continued(morning_after(List.filled(4, made_up(60, handed_on: 60))))
  tab.click("Open the market")
  await_ending(tab, "The festival is lost", within: 45s)
  tab.click("Every flame, as a list")
  tab.press_in(css("[role=tree]"), "end")
  tab.press("up")
  tab.press("enter")
  expect tab.texts(css("#story h2")) == ["Generation 240"]
  expect not tab.overflows_horizontally(css("[role=treeitem] *"))
}
