// The times for which she isn't at the bench.
import ./job { Period }
import ./protocol { Time }

// Two breaks may be alike in all but their ids.
pub data Break { key id: Int, start: Time, end: Time, name: Text = "" } where start < end

pub fn Break.period(self) -> Period { Period { start: @start, end: @end } }

// What the plan has to allow for, besides her leaving time.
pub data Away { breaks: List<Break>, back_at: Time }

// Why a leaving time, a break or a return isn't taken.
pub type AwayRefusal = too_far_ahead | break_ends_first | break_is_over | back_too_soon
