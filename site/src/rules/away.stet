// The times for which she isn't at the bench.
import ./protocol { Time }

// Two breaks may be alike in all but their ids.
pub data Break { key id: Int, start: Time, end: Time, name: Text = "" } where start < end
