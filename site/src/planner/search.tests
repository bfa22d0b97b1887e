import codec
import json
import sha256
import ../catalog/models { Model }
import ../rules/cockpit { Cockpit }
import ../rules/controls { Control, Kind }
import ../rules/random_cockpits { hand_wired }
import ../rules/samples { control, revised }

// Hand-wired panels and new ones of all sizes, with boards that are alike, both in runs and apart.
fn crowded(seed: u32) -> Cockpit {
  var rng = random.new(seed)
  revised(hand_wired(seed), parts => {
    for number in 0..rng.below(9) {
      id = parts.add_panel("New {number}")
      kinds = List.filled_by(1 + rng.below(5), _ => Kind.all[rng.below(Kind.all.size)])
      for at in 0..1 + rng.below([4, 15, 70][rng.below(3)]) {
        parts.add_control(id, Control {
          ..control("N{at}", kinds[rng.below(kinds.size)]),
          positions: [2, 3, 5, 12][rng.below(4)],
          milliamps: [10, 20, 60, 150][rng.below(4)],
          avoids_grid: rng.below(8) == 0,
        })
      }
    }

    for run in 0..rng.below(6) {
      model = Model.all[rng.below(Model.all.size)]
      for number in 0..1 + rng.below(4) { parts.add_board(model.board("M{run}.{number}")) }
    }
  })
}

fn digest_of_plans(first_seed: Int, count: Size) -> Text {
  var digest = sha256.Sha256.new()
  for seed in first_seed..first_seed + count {
    it = crowded(u32(seed))
    digest.add(json.encode(complete(it.parts, it.connections)))
    digest.add(json.encode(complete(it.parts, [])))
  }

  codec.hex(digest.digest()).first_bytes(16)
}

// The digests are from before the planner was made faster for orders. Change them only if the plans
// are meant to change.
test "the plans for sixty random cockpits are as they were" {
  set_time_limit(3m)
  (first_seed, digest) =
    each((0, "1012ee2092588dd7"), (20, "a91c3b80dd4c757d"), (40, "04ab83688b9bbf51"))
  expect digest_of_plans(first_seed, 20) == digest
}
