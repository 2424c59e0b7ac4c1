// How cold it is on each side of a nest, as the tiles of paper that it takes to keep that out.
import shading { Vec2, direction, saturate, smoothstep }
import ../rules/warmth { Chills }
import ./building { Building }
import ./geometry { center_of }

// What a draft adds on the side that faces it, when it's at full strength and close by.
const draft_chill: F32 = 11

// `draft` is the strength of the one that comes from `draft_at`, from 0.0 to 1.0.
pub data Weather { draft_at: Vec2 = Vec2.zero(), draft: F32 = 0 }

pub fn Weather.chills(self, building: Building, nest: Size) -> Chills {
  heart = center_of(warmth.heart_of(building.cutaway, nest) else building.nests[nest].plot.anchor)

  // A larger nest has more wall to lose its heat through.
  usual = 1.5 + F32(building.cell_count(nest)).sqrt() * 0.46
  List.filled_by(warmth.side_count, side => {
    outward = direction(F32(warmth.angle_of(side)))

    // Warm air rises, so the bottom is coldest.
    still = usual * (1 + outward.y * 0.12 + saturate(outward.y).powi(6) * 0.25)
    u8((still + @draft_on(heart, outward)).to_int_clamped(1, 255))
  })
}

fn Weather.draft_on(self, heart: Vec2, outward: Vec2) -> F32 {
  offset = @draft_at - heart
  facing = smoothstep(0.5, 1, outward.dot(offset.normalize_or_zero()))
  @draft * draft_chill * facing * smoothstep(110, 25, offset.length())
}
