// The members of the math club, who are hens.
import shading { Rgb, Vec2, abs, exp, floor, fract, random, saturate, sin, smoothstep, srgb, vec2 }
import ../field { Field }
import ./hen { Hen }
import ./layout { Area, Layout }

const plumages: List<Rgb> = [
  srgb(0xc9682e), srgb(0xf3e6cf), srgb(0x8d93a3), srgb(0xe6b35a), srgb(0xa8472a),
]

// They cheer a win at length and a clue briefly, but not a count that falls short of a win. `age`
// is the seconds since the latest clue, or for a win, since its celebration began. That may be
// later, when the cloth lifts or Undo brings the board back.
pub fn delight_at(totals: Field, is_won: Bool, age: F32) -> F32 {
  cheering: F32 = if is_won {
    7
  } else if totals.clues.is_empty() or totals.answer() is not none {
    0
  } else {
    1.4
  }

  smoothstep(0, 0.2, age) * smoothstep(cheering, cheering - 0.4, age)
}

// They have no state, since the time alone says where each one is. `delight` goes from 0 to 1.
pub fn onlookers(places: Layout, time: F32, delight: F32) -> List<Hen> {
  hens = List.filled_by(plumages.size, index => {
    by_wall = Area {
      top_left: vec2(
        places.board.top_left.x + places.board.size.x * (F32(index) + 0.2) / 3,
        places.wall_foot + 0.2,
      ),
      size: vec2(2.8, 0),
    }

    stroller(index, if index < 3 { by_wall } else { places.yard }, time, delight)
  })

  hens.sorted_by(hen => (hen.feet.y * 100).to_int_clamped())
}

// She walks to a place in her patch, pecks about there, and then picks another.
fn stroller(index: Int, patch: Area, time: F32, delight: F32) -> Hen {
  clock = time / (6 + F32(index) * 0.7) + F32(index) * 0.37
  seed = floor(clock).to_int_clamped(0, 1_000_000) * 2 + index * 1001
  from = patch.top_left + vec2(random(seed), random(seed + 1)) * patch.size
  to = patch.top_left + vec2(random(seed + 2), random(seed + 3)) * patch.size
  walked = smoothstep(0, 0.45, fract(clock))
  hunger = smoothstep(0.5, 0.55, fract(clock)) * smoothstep(0.85, 0.8, fract(clock))
  Hen {
    feet: from.mix(to, walked),
    plumage: plumages[index],
    facing: if to.x < from.x { -1 } else { 1 },
    altitude: abs(sin(time * 6 + F32(index))) * 0.22 * delight,
    stride: walked * ((to - from).length() * 3).ceil() * 6.283,
    peck: saturate(sin(time * 9) + 0.6) * hunger * (1 - delight),
    flap: abs(sin(time * 13 + F32(index))) * delight,
  }
}

// The club's president lays the belts, and flies to wherever she's needed.
pub fn president(feet: Vec2) -> Hen { Hen { feet, plumage: srgb(0xfffaf0), wears_cap: true } }

pub fn fly(edit hen: Hen, goal: Vec2, seconds: F32, time: F32) {
  (gap, easing) = (goal - hen.feet, 1 - exp(-seconds * 3.5))
  effort = saturate(gap.length() * 4)
  hen.feet += gap * easing
  hen.altitude += (effort * 0.35 - hen.altitude) * easing
  hen.flap = abs(sin(time * 14)) * effort
  if abs(gap.x) > 0.2 { hen.facing = shading.sign(gap.x) }
}
