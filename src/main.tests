// The examples, through the real main. The command's other tests are in command/, by subject.
import server/scenarios { CommandResult }
import ./command/tool { preview }
import ./examples

const readme: Str = embed "../README.md"

test "README.md's first ride prints the report that's shown" with scenarios {
  result = preview(examples.two_cottages, "-o two-cottages.svg")
  expect result.exit_code == 0
  expect readme.contains("```json\n{examples.two_cottages}```")
  expect readme.contains("```text\n{result.stdout}```")
}

test "the example's report" with scenarios {
  expect preview(examples.cottages) == CommandResult { stdout: examples.cottages_report }
}

test "the example with every kind of part" with scenarios {
  expect preview(examples.fenced) == CommandResult { stdout: examples.fenced_report }
}

test "a clash names both cars, and exits with 1" with scenarios {
  result = preview(examples.crowded)
  expect result.exit_code == 1
  expect result.stdout.contains("Clearance: 1 clash and 3 near misses, with 10 mm wanted.")
  expect result.stdout.contains("CLASH: Hut 1.3 and Mill 2.2 overlap by 1.388 mm at 10.05 s")
  expect result.stdout.contains("near miss: Hut 1.1 and Mill 2.1 are 1.176 mm apart at 5.726 s")
}
