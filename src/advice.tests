import random
import ./helpers { read_line }

fn advice_for(text: Str, budget: Count, seed: u64 = 1) -> Advice {
  line = read_line("shift 2h, warmup 1h, {text}")
  ten_shifts = Trials { seed, shifts: 10 }
  advise(line, ten_shifts, baseline.measure(line, ten_shifts), :slots(budget))
    else panic("there's room")
}

// Three stations in a row, whose two buffers start with these slots.
fn balanced(first: Int, second: Int) -> Text {
  """
    buffer ab {first}, buffer bc {second}
    station A, starts, gives ab, cycle 30s, variation 60%
    station B, takes ab, gives bc, cycle 30s, variation 60%
    station C, takes bc, ships, cycle 30s, variation 60%
    """
}

test "each buffer that gets slots has its own gain, beside the total" {
  advice = advice_for(balanced(0, 0), 4)
  expect advice.additions.map(addition => (addition.buffer, addition.slots)) == [(0, 2), (1, 2)]
  expect advice.additions.all(each => each.gain.verdict() is :gain)
  expect advice.additions.all(each => each.gain.mean < advice.gain.mean)
}

test "slots on a steady line gain nothing" {
  advice = advice_for(balanced(0, 0).replace("60%", "0%"), 4)
  expect advice.gain.mean == 0 and advice.gain.verdict() == :inconclusive
}

test "slots before a bottleneck that's never starved are inconclusive, however noisy it is" {
  text = """
    buffer ab 2, buffer bc 2, buffer cd 2
    station A, starts, gives ab, cycle 5s
    station B, takes ab, gives bc, cycle 5s
    station C, takes bc, gives cd, cycle 5s
    station D, takes cd, ships, cycle 60s, variation 60%, scrap 20%
    """
  for seed in 0..10 {
    expect advice_for(text, 3, u64(seed)).gain.verdict() == :inconclusive
  }
}

// What a balanced line ships in the shifts that `advice_for` measures, if its file gives these
// slots.
fn outputs_with(first: Int, second: Int) -> List<Int> {
  Trials { seed: 1, shifts: 10 }.outputs(
    read_line("shift 2h, warmup 1h, {balanced(first, second)}")
  )
}

test "with two buffers, the gains are those of the edited file, and three share the noise" {
  advice = advice_for(balanced(0, 0), 4)
  both = outputs_with(2, 2)
  expect advice.gain == noise.gain(outputs_with(0, 0), both, 3)
  expect advice.additions == [
    Addition { buffer: 0, slots: 2, gain: noise.gain(outputs_with(0, 2), both, 3) },
    Addition { buffer: 1, slots: 2, gain: noise.gain(outputs_with(2, 0), both, 3) },
  ]
}

test "with one buffer, its gain is the total, and counts as one comparison" {
  gain = noise.gain(outputs_with(9, 1), outputs_with(9, 2), 1)
  expect advice_for(balanced(9, 1), 1)
    == Advice { additions: [Addition { buffer: 1, slots: 1, gain }], gain }
}

test "with modules, the gains and the cost are those of the listed slots, and not of the budget" {
  text = balanced(0, 0)
    .replace("ab 0", "ab 0 module 2 cost 10")
    .replace("bc 0", "bc 0 module 4 cost 100")
  both = outputs_with(2, 4)
  expect advice_for(text, 7) == Advice {
    additions: [
      Addition { buffer: 0, slots: 2, gain: noise.gain(outputs_with(0, 4), both, 3) },
      Addition { buffer: 1, slots: 4, gain: noise.gain(outputs_with(2, 0), both, 3) },
    ],
    gain: noise.gain(outputs_with(0, 0), both, 3),
    cost: 420,
  }
}

// Each branch is an assembly of two or three parts, and then some quick stations. It loses output
// at every changeover, until all of its buffers can hold what their feeders make meanwhile.
fn assemblies(edit rng: random.Rng, branches: Int) -> Line {
  var buffers = List<Text>(), stations = List<Text>()
  for branch in 0..branches {
    batch = 4 + rng.below(4)
    var join = "station Join{branch}, cycle 30s, changeover every {batch} parts for {30 * batch}s"
    for side in 0..2 + rng.below(2) {
      (name, count) = ("part{branch}{side}", 1 + Int(rng.below(4) == 0))
      module = 1 + Int(rng.below(4) == 0)
      buffers.push("buffer {name} {2 * count - 2} cost {1 + rng.below(3)} module {module}")
      stations.push("station Make{branch}{side}, starts, cycle {60 / count}s, gives {name}")
      join += ", takes {count} {name}"
    }

    stations.push("{join}, gives done{branch}0")
    for at in 0..3 {
      buffers.push("buffer done{branch}{at} 2 cost {1 + rng.below(3)}")
      outlet = if at == 2 { "ships" } else { "gives done{branch}{at + 1}" }
      stations.push("station Pack{branch}{at}, takes done{branch}{at}, cycle 20s, {outlet}")
    }
  }

  rng.shuffle(edit buffers)
  rng.shuffle(edit stations)
  read_line("shift 4h, warmup 20m, {buffers.join(", ")}, {stations.join(", ")}")
}

test "wherever an assembly's buffers stand, the advice is as good as adding to them all" (
  seed: u64,
) {
  var rng = random.new(seed)
  line = assemblies(edit rng, 1 + rng.below(2))
  assembly = rng.choice(line.stations.filter(station => station.needs.size > 1))
    else panic("there's an assembly")

  // The engineer adds room for a few cycles' parts, and the search gets a budget that would do.
  cycles = 1 + rng.below(3)
  var by_hand = List.filled(line.buffers.size, Size(0))
  for need in assembly.needs {
    by_hand[need.buffer] = (cycles * need.count).round_up(line.buffers[need.buffer].module)
  }

  spare = rng.below(3)
  trials = Trials { seed, shifts: 2 }
  for budget in [
    Budget.slots(by_hand.sum() + spare),
    :money(placement.cost(line, by_hand) + spare),
  ] {
    // The 1% allows for parts that straddle a shift's ends.
    expect 100 * trials.outputs(with_extra_slots(line, search(line, trials, budget))).sum()
      >= 99 * trials.outputs(with_extra_slots(line, by_hand)).sum()
  }
}
