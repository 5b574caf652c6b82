// Why the phases of `spread` are all the even rounds that there are.
part of spread

// How far the shaping before `end` is ahead of its share, times the number of stitches.
spec fn lead(stitches: [Stitch], end: Int) -> Int {
  require 0 <= end <= stitches.size

  shaping_in(stitches[..end]) * stitches.size - end * shaping_in(stitches)
}

pub spec fn has_phase(stitches: [Stitch], phase: Int) -> Bool {
  every end in 0..=stitches.size { 0 <= phase - lead(stitches, end) < stitches.size }
}

// Where the lead is greatest, up to `end`.
spec fn peak(stitches: [Stitch], end: Int) -> Int {
  require 0 <= end <= stitches.size
  decreases end
  claim 0 <= result <= end
  claim every other in 0..=end { lead(stitches, other) <= lead(stitches, result) }

  if end == 0 { return 0 }
  earlier = peak(stitches, end - 1)
  if lead(stitches, end) > lead(stitches, earlier) { end } else { earlier }
}

pub spec fn phase_of(stitches: [Stitch]) -> Int { lead(stitches, peak(stitches, stitches.size)) }

proof fn leads_are_close(stitches: [Stitch], start: Int, end: Int) {
  require is_even(stitches), stitches.size > 0, 0 <= start <= end <= stitches.size
  claim -stitches.size < lead(stitches, end) - lead(stitches, start) < stitches.size

  prove shaping_in(stitches[..end])
    == shaping_in(stitches[..start]) + shaping_in(stitches[start..end])
}

pub proof fn even_round_has_phase(stitches: [Stitch], uses: Count, makes: Count) {
  require is_even_round(stitches, uses, makes)
  claim has_phase(stitches, phase_of(stitches)) and 0 <= phase_of(stitches) < min(uses, makes)

  top = peak(stitches, stitches.size)
  prove every end in 0..=stitches.size {
    phase_of(stitches) - lead(stitches, end) < stitches.size
  } by {
    leads_are_close(stitches, min(end, top), max(end, top))
  }
}

pub proof fn phase_fixes_round(
  one: [Stitch],
  other: [Stitch],
  uses: Count,
  makes: Count,
  phase: Int,
) {
  require is_even_round(one, uses, makes), is_even_round(other, uses, makes)
  require has_phase(one, phase), has_phase(other, phase)
  claim one == other

  prove one.size == other.size and shaping_in(one) == shaping_in(other)
  prove every end in 0..=one.size { shaping_in(one[..end]) == shaping_in(other[..end]) } by {
    prove -one.size < lead(one, end) - lead(other, end) < one.size
  }

  prove every index in 0..one.size { one[index] == other[index] } by {
    prove shaping_in(one[..index]) == shaping_in(other[..index])
    prove shaping_in(one[..index + 1]) == shaping_in(other[..index + 1])
    prove (one[index] == :sc) == (other[index] == :sc)
  }
}
