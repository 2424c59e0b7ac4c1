// How cold it is on each side of a nest, as the tiles of paper that it takes to keep that out.
import shading { Vec2, direction, saturate, smoothstep }
import ../rules/warmth { Chills }
import ./building { Building }
import ./geometry { center_of }

// What a draft adds on the side that faces it, when it's at full strength and close by.
const draft_chill: F32 = 11
const night_chill: F32 = 1.5
const day_seconds = 140.0

// `night` runs from 0.0 to 1.0, and so does the strength of the `draft` that comes from `draft_at`.
pub data Weather { night: F32 = 0, draft_at: Vec2 = Vec2.zero(), draft: F32 = 0 }

// How dark it is at some seconds after a morning. The last third of each day is night.
pub fn night_at(seconds: F64) -> F32 {
  hour = F32(seconds % day_seconds / day_seconds)
  smoothstep(0.5, 0.66, hour) * smoothstep(1, 0.88, hour)
}

pub spec fn Weather.is_felt_by(self, building: Building) -> Bool {
  every index, nest in building.nests { nest.chills == @chills(building, index) }
}

pub fn Weather.chill_nests(self, edit building: Building) {
  claim @is_felt_by(building)

  for nest in 0..building.nests.size { building.set_chills(nest, @chills(building, nest)) }
}

pub fn Weather.chills(self, building: Building, nest: Size) -> Chills {
  heart = center_of(warmth.heart_of(building.cutaway, nest) else building.nests[nest].plot.anchor)

  // A larger nest has more wall to lose its heat through.
  usual = 1.5 + F32(building.cell_count(nest)).sqrt() * 0.46
  List.filled_by(warmth.side_count, side => {
    outward = direction(F32(warmth.angle_of(side)))

    // Warm air rises, so the bottom is coldest and the top is mildest.
    still = usual * (1.05 - saturate(-outward.y) * 0.45 + saturate(outward.y).powi(6) * 0.25)
    u8((still + @night * night_chill + @draft_on(heart, outward)).to_int_clamped(1, 255))
  })
}

fn Weather.draft_on(self, heart: Vec2, outward: Vec2) -> F32 {
  offset = @draft_at - heart
  facing = smoothstep(0.5, 1, outward.dot(offset.normalize_or_zero()))
  @draft * draft_chill * facing * smoothstep(110, 25, offset.length())
}
