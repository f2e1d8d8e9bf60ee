// What a download's row says of it. All that the board asks about a download's state is here.

pub type Status =
  // The forecast gives these nothing.
  | finished
  | being_filled
  | past_size
  | maybe_finished
  | missing
  | stopped
  // It has why, and how complete the file is from what was last seen of it.
  | cant_look(reason: Text, Completion)
  // These are in the forecast as they're measured.
  | measuring
  | out_of_data
  | at_limit
  | slow_source
  | full_line
  // It has all that its source supplies, but perhaps only because the kept plan has others paused.
  | running_on_a_pause
  // It has all that its source supplies, but more than an even share beside one that's to start.
  | running_before_a_start
  // These are in the forecast with the source that the kept plan believes in.
  | paused
  | waiting
  | waiting_for_file
  // Its measured speed would say that its source holds it back, and the belief doesn't.
  | running_on_belief

// Has a download's file got all of its bytes?
pub type Completion =
  | unfinished
  // It's still being written, but its size doesn't show that.
  | being_filled
  // It's larger than expected, and still growing.
  | past_size
  // It's larger than expected, and it's too soon to tell whether it's still growing.
  | maybe_finished
  | finished

pub table Status.label(self) -> Str {
  :finished                     => "done"
  :being_filled                 => "can't measure"
  :past_size                    => "over size"
  :measuring or :maybe_finished => "measuring"
  :missing or :waiting_for_file => "no file"
  :stopped or :waiting          => "stopped"
  :cant_look(_, _)              => "can't look"
  :out_of_data                  => "no allowance"
  :at_limit                     => "at its limit"
  :slow_source                  => "slow source"
  :full_line                    => "full line"
  :paused                       => "paused"
  :running_on_a_pause or :running_before_a_start or :running_on_belief => "running"
}

// The forecast plays it forward, though it may be standing still now.
pub table Status.is_in_forecast(self) -> Bool {
  :finished or :being_filled or :past_size or :maybe_finished           => false
  :missing or :stopped or :cant_look(_, _)                              => false
  :measuring or :out_of_data or :at_limit or :slow_source or :full_line => true
  :running_on_a_pause or :running_before_a_start or :running_on_belief  => true
  :paused or :waiting or :waiting_for_file                              => true
}

// It's shown as held back by its source, so no pause may be credited with speeding it up.
pub fn Status.is_source_bound(self) -> Bool { self is :at_limit | :slow_source }

// This lasts while the board can't look, so a download that was finished stays so for the kept
// plan, though its row doesn't say "done".
pub table Status.completion(self) -> Completion {
  :cant_look(_, last_known) => last_known
  :finished                 => :finished
  :being_filled             => :being_filled
  :past_size                => :past_size
  :maybe_finished           => :maybe_finished
  else                      => :unfinished
}

// It's unfinished, and the forecast gives it nothing.
pub fn Status.is_left_out(self) -> Bool { not @is_in_forecast() and @completion() is not :finished }
