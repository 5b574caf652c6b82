// The rounds that have been accepted, and the rule that accepts them.
import ./round { Count, Round, made_by, used_by }
import ./shorthand { Entry }

pub type Pattern { pub readonly rounds: List<Round> = [] }
  claim if @rounds.first() is some(ring) {
    every stitch in ring.stitches { stitch == :sc }
  }

  // No stitch is ever left unworked, and none is worked that isn't there.
  claim every i in 1..@rounds.size {
    used_by(@rounds[i].stitches) == made_by(@rounds[i - 1].stitches)
  }

pub type Refusal =
  | shaping_in_ring
  | ring_after_start
  | wrong_use(uses: Size, available: Count)
  | wrong_count(stated: Int, makes: Count)

pub fn Refusal.message(self) -> Text {
  match self {
    :shaping_in_ring => "Round 1 goes into a magic ring, so it can only have sc."
    :ring_after_start => "Only round 1 goes into the ring."
    :wrong_use(uses, available) => {
      difference = if uses < available {
        "{available - uses} left over"
      } else {
        "{uses - available} too many"
      }

      "That uses {uses.with_noun("stitch", "stitches")}, but the last round made {available}: {difference}."
    }
    :wrong_count(stated, makes) => "You counted {stated}, but that round makes {makes}."
  }
}

pub fn Pattern.new() -> Pattern { Pattern {} }

// The stitches that the next round has to use, or none if it's the first.
pub fn Pattern.available(self) -> Count? { @rounds.last()?.makes }

// Whether a round may come after these, in the words of the rules.
pub spec fn may_follow(rounds: [Round], entry: Entry) -> Bool {
  stitches = entry.round.stitches
  is_counted_right = entry.stated_count is none
    or (entry.stated_count is some(stated) and stated == made_by(stitches))
  is_counted_right
    and if rounds.last() is some(previous) {
      used_by(stitches) == made_by(previous.stitches) and not entry.names_ring
    } else {
      every stitch in stitches { stitch == :sc }
    }
}

pub fn Pattern.refusal(self, entry: Entry) -> Refusal? {
  claim (result is none) == may_follow(@rounds, entry)

  round = entry.round
  if @available() is some(available) {
    if entry.names_ring { return :ring_after_start }
    if round.uses != available { return :wrong_use(round.uses, available) }
  } else if round.stitches.any(stitch => stitch != :sc) {
    return :shaping_in_ring
  }

  if entry.stated_count is some(stated) and stated != round.makes {
    return :wrong_count(stated, round.makes)
  }

  none
}

pub fn Pattern.add(edit self, entry: Entry) {
  claim succeeds == may_follow(old @rounds, entry)
  claim @rounds == if succeeds { old @rounds + [entry.round] } else { old @rounds }

  if @refusal(entry) is some(refusal) { fail refusal }
  @rounds.push(entry.round)
}

pub fn Pattern.remove_last(edit self) -> Round? {
  claim old @rounds == if result is some(round) { @rounds + [round] } else { @rounds }
  claim (result is none) == (old @rounds).is_empty()

  @rounds.pop()
}
