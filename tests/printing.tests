import faultline { BadReport, Lineage, Search }
import ./small_systems { ask_either_server }

test "a verdict is shown in words" {
  expect "{faultline.find_weakness(1, ask_either_server)}" == "weakness: [crash database at step 0]"
  expect "{faultline.find_weakness(0, ask_either_server)}" == "survived"
  expect "{faultline.find_weakness(1, _ => :failed)}" == "weakness: []"
  expect "{Search(1).verdict()}" == "unfinished"
}

test "an inconclusive verdict is shown with its sets" {
  var lineage = Lineage()
  sent = lineage.message("a")
  verdict = faultline.find_weakness(1, faults => {
    if faults.is_empty() { :succeeded(lineage, sent) } else { :inconclusive }
  })

  expect "{verdict}" == "inconclusive: [[lose a]]"
}

test "each refusal of a report is shown in words" {
  expect "{BadReport.not_proposed}" == "those faults were never proposed"
  expect "{BadReport.already_reported}" == "a run with those faults has already been reported"
  expect "{BadReport.foreign_fact}" == "the Fact belongs to another Lineage"
  expect "{BadReport.impossible_lineage}"
    == "the run succeeded, but its faults cut every route in its lineage"
}
