// A protocol is the list of baths that a batch goes through.
import json { Json }
import unicode
import ./typed { is_written }

// The bench counts in whole seconds, and a Time is the seconds since the start of 1970.
pub type Seconds = Int
pub type Time = Int

pub const minute = 60
pub const hour = 60 * minute

pub type BathMinutes = Int where 1 <= it <= 10_080

pub type HandsMinutes = Int where 1 <= it <= 120

pub table Stage | title: Str {
  fixation      | "Fixation"
  rinse         | "Rinse"
  osmium        | "Osmium"
  stain         | "Stain"
  dehydration   | "Dehydration"
  solvent       | "Solvent"
  resin         | "Resin"
  curing        | "Curing"
}

pub data Step {
  fluid: Text,
  stage: Stage,
  // The least time that the tissue has to spend in this bath.
  minutes: BathMinutes,
  // How long the change into this bath keeps both hands busy.
  hands_minutes: HandsMinutes = 1,
  is_safe_overnight: Bool = false,
  // The most time that the tissue may spend in an overnight bath, if there's a limit.
  longest_hours: u32? = none,
  note: Text = "",
} where if longest_hours is some(hours) { is_safe_overnight and Int(hours) * 60 > minutes }

pub data Protocol {
  name: Text,
  // The laboratory's own procedure that this one has been checked against, if any.
  reference: Text = "",
  steps: List<Step>,
} where steps.size >= 1

pub Protocol is Json

pub fn Step.duration(self) -> Seconds { @minutes * minute }

pub fn Step.longest_stay(self) -> Seconds? { Int(try @longest_hours) * hour }

pub fn Protocol.is_illustrative(self) -> Bool {
  claim if not is_written(@reference) { result }

  not is_written(@reference)
}

// The copy that a new batch keeps. Its record is read by the older rule, and would cite a procedure
// that can't be seen where it should say that there's none.
pub fn Protocol.for_new_batch(self) -> Protocol {
  claim result.name == @name and result.steps == @steps
  claim result.reference == if @is_illustrative() { "" } else { @reference }

  Protocol { ..self, reference: if @is_illustrative() { "" } else { @reference } }
}

// Whether it's checked against the procedure of this name, apart from capitals and outer spaces.
pub fn Protocol.cites(self, procedure: Str) -> Bool {
  not @is_illustrative() and unicode.name_key(@reference) == unicode.name_key(procedure)
}

// One change at the bench, with the bath that follows it. `is_safe` says that the batch may then be
// left overnight, if its longest stay allows.
pub data Move { hands: Seconds, bath: Seconds, is_safe: Bool, longest_stay: Seconds? = none }
  where hands > 0 and bath >= 0

// There's a move into each bath, and one more that takes the batch out of the last.
pub fn Protocol.moves(self) -> List<Move> {
  claim are_moves_for(result, @steps)

  var moves = @steps.map(step => Move {
    hands: step.hands_minutes * minute,
    bath: step.duration(),
    is_safe: step.is_safe_overnight,
    longest_stay: step.longest_stay(),
  })

  moves.push(Move { hands: minute, bath: 0, is_safe: true })
  moves
}

// A finished run can be left, so the last stretch has a safe end whatever its last bath is.
pub spec fn are_moves_for(moves: [Move], steps: [Step]) -> Bool {
  moves.size == steps.size + 1
    and moves[steps.size] is Move { hands: 60, bath: 0, is_safe: true, longest_stay: none }
    and every i, step in steps {
      moves[i].is_safe == step.is_safe_overnight
        and moves[i].bath == step.minutes * 60
        and moves[i].hands == step.hands_minutes * 60
        and match step.longest_hours {
          some(hours) => moves[i].longest_stay is some(limit) and limit == Int(hours) * 3600
          none => moves[i].longest_stay is none
        }
    }
}

// The time from the first change to the last, if nothing is ever kept waiting.
pub fn Protocol.total_time(self) -> Seconds { @moves().sum(move => move.hands + move.bath) }

// The longest that this protocol keeps someone at the bench between two safe stopping places.
pub fn Protocol.longest_stretch(self) -> Seconds {
  var longest = 0, stretch = 0
  for move in @moves() {
    stretch += move.hands
    longest = max(longest, stretch)
    stretch = if move.is_safe { 0 } else { stretch + move.bath }
  }

  longest
}
