// Why a log that was mentioned isn't being read.
import system
import ./steps { Label }

pub type Obstacle =
  | missing
  | outside
  | not_a_file
  | unreadable(system.FsError)
  | circular
  | own_output
  | same_as(Label)
  | anothers
  | later_attempts
  | next_runs
  | nothing_new
  | left_over
  | undated
  | unsettled  // only for a moment

pub Obstacle is Shown {
  fn text(self) -> Text {
    match self {
      :missing => "doesn't exist yet"
      :outside => "is outside the allowed folders, and won't be opened"
      :not_a_file => "isn't a regular file"
      :unreadable(reason) => "can't be read: {reason}"
      :circular => "is already followed, higher up this branch"
      :own_output => "is logtree's own output"
      :same_as(label) => "is already followed, as {label}"
      :anothers => "was last written for another step, and is shown there"
      :later_attempts => "only has the lines of a later attempt"
      :next_runs => "has been reused by the next run, and the rest of it is left out"
      :nothing_new => "has nothing new yet"
      :left_over => "has only what was there before this step, which is ignored"
      :undated => "may be left from an earlier run, so it waits until it changes or its parent ends"
      :unsettled => "is being written"
    }
  }
}

pub fn Obstacle.lasts_until_the_file_changes(self) -> Bool {
  match self {
    :missing | :outside | :not_a_file | :circular | :own_output => true
    :anothers | :next_runs | :nothing_new | :left_over | :undated => true
    :unreadable(_) | :same_as(_) | :later_attempts | :unsettled => false
  }
}

// Whether the announced attempt is never going to be shown here, so that there's no use in waiting.
pub fn Obstacle.ends_the_wait(self) -> Bool {
  self is :circular | :same_as(_) | :outside | :own_output | :anothers
}

// Whether logtree stops, if the top log has this.
pub fn Obstacle.is_fatal(self) -> Bool {
  self is :outside | :not_a_file | :own_output | :unreadable(_)
}
