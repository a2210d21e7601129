// Three strangers' builds share two cores, first without borrowing and then with it.
import coresched { Machine }
import coresched/display
import coresched/workload { Group, Job, Workload }

fn builds(borrows: Bool) -> Workload {
  Workload {
    machine: Machine { cores: 2, slice_ticks: 6, flush_ticks: 1, borrows },
    groups: [Group { name: "ann", weight: 2 }, Group { name: "bo" }, Group { name: "cy" }],
    jobs: [
      Job { name: "compile", group: "ann", core: 0, steps: [:run(30)] },
      Job { name: "test", group: "ann", core: 1, arrives: 2, steps: [:run(24)] },
      Job { name: "bundle", group: "bo", core: 0, steps: [:run(16)] },
      Job { name: "fetch", group: "bo", core: 1, steps: [:run(8), :sleep(5), :run(8)] },
      Job { name: "image", group: "cy", core: 1, arrives: 10, steps: [:run(12)], stop_ticks: 2 },
    ],
  }
}

fn main() {
  for borrows in [false, true] {
    report = builds(borrows).run()
    Console.print("{if borrows { "With" } else { "Without" }} borrowing: {report.ticks} ticks\n")
    Console.print(display.chart(report))
    Console.print(display.summary(report))
  }
}
