// Says which parts of a file couldn't be searched.
import json { Json }
import ./folding

pub type Reason = not_text

// A `part` has the names that lead to it, outermost first. The file itself has none.
pub data Unsearched is Json { part: List<Text>, reason: Reason }

pub data Report { unsearched: List<Unsearched> = [] }

pub fn Report.is_empty(self) -> Bool { @unsearched.is_empty() }

pub fn inspect(contents: [u8]) -> Report {
  if folding.is_text(contents) { return Report {} }
  Report { unsearched: [Unsearched { part: [], reason: :not_text }] }
}
