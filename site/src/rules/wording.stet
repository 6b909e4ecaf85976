// The sentences for refusals and warnings, which the dialogs and the record share.
import locale
import ./away { AwayRefusal, Break }
import ./batch { Refusal }
import ./protocol { Time }
import ./times
import ./warnings { Warning }

pub table of_refusal(refusal: Refusal) -> Str {
  :closed          => "This run has been closed."
  :already_changed => "This change has already been recorded."
  :clock_went_back => "This device's clock is earlier than the last change. If the clock is wrong, correct it first. If that change's stamp was wrong, you can withdraw the batch."
  :wrong_label     => "That isn't this batch's label. Check which vial you're holding."
  :needs_reason    => "Give a reason for cutting this bath short."
  :needs_account   => "Write down what happened."
  :needs_operator  => "Give your name or initials."
  :not_warned      => "Tick each warning to go ahead in spite of it."
  :needs_label     => "Enter the label that's on the vial."
  :label_in_use    => "Another vial on the bench has that label."
  :label_unchanged => "That's the label that it already has."
}

pub table of_away_refusal(refusal: AwayRefusal) -> Str {
  :too_far_ahead    => "A leaving time tomorrow can be at most 12 hours away."
  :break_ends_first => "A break has to end after it starts."
  :break_is_over    => "That break is already over."
  :back_too_soon    => "Your return has to be after both now and your leaving time."
}

// As in "Lunch (12:00 to 12:45)".
pub fn of_break(one: Break, now: Time) -> Text {
  name = if one.name == "" { "a break" } else { one.name }
  "{name} ({times.near(one.start, now)} to {times.near(one.end, now)})"
}

pub fn of_stranded(labels: [Text]) -> Text {
  "{locale.list(labels)} will be left in a bath that won't last until you're back."
}

pub fn of_warning(warning: Warning, now: Time) -> Text {
  match warning {
    :no_leaving_time => "No leaving time is set, so a late finish can't be ruled out."
    :late(label, safe_at, leaves_at) => {
      "{label} wouldn't be safe to leave until {times.done_by(safe_at, now)}, "
        + "{times.rough(safe_at - leaves_at)} after the leaving time of {times.near(leaves_at, now)}."
    }
    :clash(label, at) => "This vial and {label} would both need changing at {times.near(at, now)}."
    :in_break(during, at) => {
      "This vial would need changing at {times.near(at, now)}, during {of_break(during, now)}."
    }
    :wont_last(label, runs_out, back_at) => {
      "{label} would be left in a bath that won't last. Its longest stay runs out at "
        + "{times.near(runs_out, now)}, but is needed until an hour after the return at {times.near(back_at, now)}."
    }
  }
}
