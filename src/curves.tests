import ./fixtures { Score, Sketch, family, rhythmic_family, solo, steady, written_out }
import ./usage { Usage }

fn busy(cpu_ms: [Int]) -> Curves {
  Curves.of(solo(cpu_ms.map(ms => Usage { cpu_us: ms * 1000 })))
}

test "a curve adds up the processes that are alive" {
  roles = [steady(none, 0, 2, Usage { cpu_us: 1 }), steady(0, 1, 3, Usage { cpu_us: 10 })]
  expect Curves.of(Script { tick_ms: 100, roles }).curve(:processor) == [1.0, 11.0, 10.0]
}

test "too little, too much, too late and too long are all mismatches" {
  expect mismatch(busy([100, 100]), busy([75, 75]), :processor) == 250_000
  expect mismatch(busy([50, 50]), busy([100, 100]), :processor) == 500_000
  expect mismatch(busy([100, 0]), busy([0, 100]), :processor) == 1_000_000
  expect mismatch(busy([100]), busy([100, 100]), :processor) == 500_000
  expect mean_mismatch(busy([100, 0]), busy([0, 100])) == 250_000
}

test "a trace of work hardly spoils an idle curve" {
  expect mismatch(busy([0]), Curves.of(solo([Usage { cpu_us: 10 }])), :processor) == 10_000
}

test "a curve matches itself, and the order of two doesn't matter" (one: Sketch, other: Sketch) {
  (a, b) = (Curves.of(family(one, [])), Curves.of(family(other, [one])))
  expect mean_mismatch(a, a) == 0
  expect mean_mismatch(a, b) == mean_mismatch(b, a)
}

test "a machine that falls behind gets a lower curve" {
  expect busy([100, 100]).slowed_to([100ms, 400ms]).curve(:processor) == [100_000.0, 25_000.0]
}

test "repeats have the curves of their rounds written out" (root: Score, others: List<Score>) {
  script = rhythmic_family(root, others)
  expect Curves.of(script) == Curves.of(written_out(script))
}
