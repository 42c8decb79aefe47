import ./notation
import ./old_module { OldModule }
import ./samples
import ./layout

// One train shuttles along three sections, facing either way, so there are six states.
const shuttle = "track A B C\ntrain 1 at A facing east"

fn railroad_of(text: Str) -> Railroad { Railroad(notation.parse(text)) }

test "a layout passes only if the limit lets every state be examined" {
  limit = each(0..=7)
  result = survey(railroad_of(shuttle), limit)
  expect result.examined == min(limit, 6)
  expect result.verdict() == if limit < 6 { Verdict.unfinished } else { Verdict.passed }
}

test "a search that's cut short still reports what it found" {
  result = survey(railroad_of("track A B C\ntrain 1 at A facing east\ntrain 2 at B facing east"), 1)
  expect result.verdict() == :failed and result.unexamined > 0
  expect result.findings.map(finding => finding.trouble)
    == [Trouble { problem: :danger(:collision(1, 1)), rules: :both }]
}

test "the passing loop is safe" {
  expect survey(Railroad(samples.load("passing-loop"))).verdict() == :passed
}

test "a sequence that doesn't replay is never shown" {
  OldModule.advance.answer_next(layout.Place { section: 2, heading: :east })
  expect survey(railroad_of(shuttle)) fails DidNotReplay { events: [:move(0)] }
}
