import random
import ./limits { Limits }
import ./pool { Pool }

fn point() -> Point { Point(7, Limits.between(-500, 500)) }

fn stand_ins_for(parts: [List<Int?>], point_count: Size) -> StandIns {
  points = List.filled(point_count, point())
  StandIns(Sampled(points, 0, Pool(parts)), points)
}

test "no stand-in fails at a point whose usual value passes" (seed: u32, part_count: u8) {
  var rng = random.new(seed)
  habits = List.filled_by(rng.between(60, lane_count), _ => (rng.float(), rng.between(400, 900)))
  parts = List.filled_by(part_count, _ => {
    List<Int?>.filled_by(habits.size, at => {
      (chance, noise) = habits[at]
      if rng.chance(chance) { none } else { rng.between(-noise, noise) }
    })
  })

  chosen = stand_ins_for(parts, habits.size)
  for lane in 0..habits.size {
    if chosen.sampled.usual[lane] is some(usual) and usual.abs() > 500 { continue }
    for row in 0..chosen.sampled.rows.size { expect chosen.value(row, lane).abs() <= 500 }
  }
}

test "folding changes what's stored for a point, and not what was learned of it" {
  parts = List<List<Int?>>.filled_by(100, index => [if index == 7 { 700 } else { none }])
  plain = stand_ins_for(parts, 1)
  expect plain.usual_to_store(0) == 700 and plain.value(0, 0) == 700
  expect plain.replacement(0) is none

  folded = plain.folded([point()])
  expect folded.usual_to_store(0) == 300 and folded.value(0, 0) == 300
  expect folded.replacement(0) == :folded(2) and folded.sampled.usual[0] == 700
}
