// Tests a science party's rest over every sliding day and week.
//
// These types say what's planned. Pass them to `audit` for each person's worst windows, to `offer`
// for who can take a new job, or to `report` for either answer in words.

pub module

import ./plan
import ./rules
import ./span
import ./timeline

pub type Plan = plan.Plan
pub type Rules = rules.Rules
pub type Span = span.Span
pub type Timeline = timeline.Timeline
