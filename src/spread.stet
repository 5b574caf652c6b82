// Spreads a round's increases or decreases as evenly as whole stitches allow.
part proofs/spread

import ./round { Count, Stitch, can_make, made_by, used_by }

spec fn shaping_in(stitches: [Stitch]) -> Int { stitches.count(stitch => stitch != :sc) }

// Every stretch of the round has its fair share of the shaping, rounded up or down. A stretch
// across the round's end has what another leaves, so it has its share too.
pub spec fn is_even(stitches: [Stitch]) -> Bool {
  every start in 0..=stitches.size {
    every end in start..=stitches.size {
      excess =
        shaping_in(stitches[start..end]) * stitches.size - (end - start) * shaping_in(stitches)
      stitches.size == 0 or -stitches.size < excess < stitches.size
    }
  }
}

// Whether the stitches are an even round, of increases or of decreases, with these counts.
pub spec fn is_even_round(stitches: [Stitch], uses: Int, makes: Int) -> Bool {
  used_by(stitches) == uses
    and made_by(stitches) == makes
    and not (stitches.has(:inc) and stitches.has(:dec))
    and is_even(stitches)
}

// The number of stitches to work, which is also the number of phases that `spread` has.
pub fn size(uses: Count, makes: Count) -> Count { min(uses, makes) }

// Returns stitches that use `uses` and make `makes`. Each phase starts the same arrangement at
// some stitch, and phase 0 ends with a shaping stitch, as `(2 sc, inc) x6` does.
pub fn spread(uses: Count, makes: Count, phase: Size) -> List<Stitch> {
  require can_make(uses, makes), phase < size(uses, makes)
  claim used_by(result) == uses and made_by(result) == makes
  claim not (result.has(:inc) and result.has(:dec))
  claim is_even(result) and has_phase(result, phase)

  shaping: Stitch = if makes > uses { :inc } else { :dec }
  share_out(shaping, (makes - uses).abs(), size(uses, makes), phase)
}

// Each stitch earns `count / total` of a shaping stitch, which is worked once a whole one is
// earned.
fn share_out(shaping: Stitch, count: Size, total: Count, phase: Size) -> List<Stitch> {
  require shaping != :sc, count <= total, phase < total
  claim result.size == total and result.count(stitch => stitch == shaping) == count
  claim every stitch in result { stitch == :sc or stitch == shaping }
  claim is_even(result) and has_phase(result, phase)

  var stitches = List<Stitch>(), earned: Int = phase
  for done in 0..total {
    invariant stitches.size == done and 0 <= earned < total
    invariant shaping_in(stitches) * total + earned == done * count + phase
    invariant every end in 0..=done {
      0 <= end * count + phase - shaping_in(stitches[..end]) * total < total
    }

    earned += count
    if earned >= total {
      earned -= total
      stitches.push(shaping)
    } else {
      stitches.push(:sc)
    }
  }

  stitches
}
