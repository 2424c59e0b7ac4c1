// How cold it is on each side of a nest, as the tiles of paper that it takes to keep that out.
import shading { direction, saturate }
import ../rules/warmth { Chills }
import ./building { Building }

pub fn chills(building: Building, nest: Size) -> Chills {
  // A larger nest has more wall to lose its heat through.
  usual = 1.5 + F32(building.cell_count(nest)).sqrt() * 0.46
  List.filled_by(warmth.side_count, side => {
    outward = direction(F32(warmth.angle_of(side)))

    // Warm air rises, so the bottom is coldest.
    chill = usual * (1 + outward.y * 0.12 + saturate(outward.y).powi(6) * 0.25)
    u8(chill.to_int_clamped(1, 255))
  })
}
