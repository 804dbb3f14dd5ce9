// The budget that's open, and what's worked out from it.
import ./example
import ./rules/tables { tables_of }

pub var budget = example.budget()
pub live tables = tables_of(@budget)
