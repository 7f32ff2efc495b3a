import test_tabs
import ../rules/sketches { statue }
import ../visitor { click_all, drag, paths, paths_of, rows, traced_statue }

with test_tabs

test "tracing again doesn't double a posed arm, and brings it back once it's erased" {
  tab = traced_statue()
  drag(tab, [(480, 310), (330, 160)])
  posed = paths(tab)
  tab.click("Trace it all")
  expect paths(tab) == posed and posed[3] == "M330,310L330,310 330,160"
  tab.click("Undo")
  expect paths(tab) == paths_of(statue)

  click_all(tab, ["Redo", "Erase"])
  drag(tab, [(330, 250)])
  tab.click("Trace it all")
  expect paths(tab) == paths_of(statue[..3] + statue[4..] + [statue[3]])
  tab.click("Fix pairings")
  expect rows(tab)[3] == "4@1, 8@13"
}

test "the Trace tool skips a posed stroke too" {
  tab = traced_statue()
  drag(tab, [(480, 310), (330, 160)])
  tab.click("Trace")
  drag(tab, [(440, 310)])
  expect paths(tab).size == 7
}
