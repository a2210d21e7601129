import ./coresched { Machine }
import ./workload { Group, Job, Workload }

fn sample() -> Report {
  Workload {
    machine: Machine { cores: 2, slice_ticks: 2, flush_ticks: 1 },
    groups: [Group { name: "ann" }, Group { name: "bo" }],
    jobs: [
      Job { name: "docs", group: "ann", steps: [:run(2)], core: 0 },
      Job { name: "lint", group: "bo", steps: [:run(2)], core: 0 },
      Job { name: "link", group: "bo", steps: [:run(1)], core: 1 },
    ],
  }.run()
}

test "a chart shows each kind of tick" {
  expect chart(sample()).lines() == ["core 0  AA~B", "        .!..", "core 1  B...", "        b..."]
  expect chart(sample(), from: 1, to: 3).lines()[0] == "core 0  A~"
}

test "a summary has a row for each group" {
  expect summary(sample()).lines() == [
    "   group  ran  borrowed  unpaired  changeover  share",
    "A  ann      2         0         1           0  42.9%",
    "B  bo       3         1         0           1  57.1%",
    "lost to isolation: 2 of 16 thread ticks (12.5%)",
  ]
}

expect letter(25) == 'Z' and letter(26) == '#'
