// Runs an upload's two searches, of the file's own bytes and of its parts, without holding up other
// requests.
import server/http { Request }
import ./parts { Report }
import ./room
import ./words { Warning }

pub data Findings { warnings: List<Warning>, report: Report }

pub fn Findings.is_empty(self) -> Bool { @warnings.is_empty() and @report.is_empty() }

pub fn run(request: Request, contents: [u8], searched: [Text]) -> Findings {
  claim if succeeds {
    every word in searched {
      every at: Int {
        if appears_at(contents, word.bytes, at) {
          any warning in result.warnings { warning.word == word and words.tells_of(warning, at) }
        }
      }
    }
  }

  warnings = request.compute(() => words.warnings(contents, searched))
  report = inspect(request, contents, searched, warnings)
  Findings { warnings, report }
}

// How much a file unpacks to is only known by trying.
fn inspect(request: Request, contents: [u8], searched: [Text], warnings: [Warning]) -> Report {
  report = request.compute(
    () => parts.inspect(contents, searched, warnings, room.max_unpacked_without_turn)
  )
  if not report.has_run_out { return report }
  room.in_turn(() => request.compute(() => parts.inspect(contents, searched, warnings)))
}
