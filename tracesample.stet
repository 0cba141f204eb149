// Decides which request traces to keep within a storage budget.

pub module

import ./sampling/chance
import ./sampling/trace

pub type Parts = chance.Parts

pub type TraceId = trace.TraceId
pub type Summary = trace.Summary
pub type Chance = chance.Chance
