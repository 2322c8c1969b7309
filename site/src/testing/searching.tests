// Takes a store through a search, as the page does, but with no page.
import ../reading/inputs { Inputs, Reading }
import ../report/report { Findings, Report }
import ../report/request { Request }
import ../rules/choices { Choices }
import ../rules/study { Study }

pub fn study_for(inputs: Inputs) -> Study {
  reading = Reading(inputs)
  expect reading.is_ready()
  var study = reading.begin_study(inputs.settings)
  study.add_all(reading.orders.rows)
  study
}

pub fn report_for(inputs: Inputs, choices: Choices = Choices()) -> Report {
  study = study_for(inputs)
  findings = Findings(study, Request(choices, inputs.settings))
  Report { settings: inputs.settings, study: Frozen.of(study), findings }
}
