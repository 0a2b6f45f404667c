// Shares one raw flash chip among several volumes of logical erase blocks.

pub module

import ./flash { Flash }
import ./layer/errors
import ./layer/medium { Medium }
import ./layer/survey

pub type Error = errors.Error

// Erases the whole chip, and keeps its wear counts. If it's interrupted, some of the old data may
// remain, so call it again.
pub fn format() fails errors.Error | flash.NoResponse uses Flash {
  layout = survey.chip_layout()
  var medium = Medium.new(layout)
  for block, count in survey.erase_counts(survey.read_wear_headers(layout)) {
    medium.erase(block, count + 1)
  }
}
