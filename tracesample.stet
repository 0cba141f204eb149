// Decides which request traces to keep within a storage budget.

pub module

import ./sampling/trace

pub type TraceId = trace.TraceId
pub type Summary = trace.Summary
