// Works out the chain of steps that leads to a failure's likely cause. It's built from the bottom
// up, as each branch is released, so a finished branch leaves nothing behind but its chain.
import ./conventions { Announcement }
import ./excerpts { Excerpt }
import ./exits { Status }
import ./lines { Line }
import ./steps { Ending, Label }

// What's remembered of a step.
pub data Frame {
  label: Label,
  ending: Ending,
  excerpt: Excerpt,
  folder: Text,                         // where its log's relative paths start
  order: Size,                          // steps that began later have higher numbers
  announcement: Frozen<Announcement>?,  // the line of its parent's log that announced it
  never_written: List<Label> = [],
  also_failed: List<Label> = [],
  failed_by: Status? = none,  // if its own lines don't say that it failed
  has_said_passed: Bool = false,
}

// The line that's given for the step, unless only its result is.
pub fn Frame.telling_line(self) -> Line? {
  if @has_said_passed { none } else { @excerpt.key_line() }
}

// How much a step looks like a cause.
const silent = 0
const has_errors = 1
const has_failed = 2

fn Frame.suspicion(self) -> Int {
  if @ending is :failed {
    has_failed
  } else if @excerpt.first_error is none {
    silent
  } else {
    has_errors
  }
}

spec fn Frame.shows_trouble(self) -> Bool { @ending == :failed or @excerpt.first_error is not none }

// `frames` has the deepest step first. `suspicion` is that of the most suspicious.
pub type Chain { pub readonly frames: List<Frame>, suspicion: Int }
  claim @frames.size > 0
  // A step that passed is never blamed.
  claim every frame in @frames { frame.ending != :passed }
  claim silent <= @suspicion <= has_failed
  claim (@suspicion == has_failed) == any frame in @frames { frame.ending == :failed }

pub fn Chain.outermost(self) -> read Frame { @frames[@frames.size - 1] }

// The line that announced the outermost step may have been unfinished when that ended.
pub fn Chain.fill_in(edit self, whole: Frozen<Announcement>) {
  conventions.fill_in(edit @frames[@frames.size - 1].announcement, whole)
}

// The deepest step that gave any sign of trouble, or else just the deepest.
pub fn Chain.likely_cause(self) -> read Frame {
  // No deeper step shows trouble, and a quiet one is never blamed in place of one that does.
  claim any at, frame in @frames {
    identical(frame, result) and every below in @frames[..at] { not below.shows_trouble() }
  }

  claim every frame in @frames {
    if frame.shows_trouble() { result.shows_trouble() }
  }

  @frames[@frames.find_where(frame => frame.suspicion() > silent) else 0]
}

// Of two chains that are as suspicious and as deep, the first failure is likelier to be the cause,
// and the last step to start is likelier to be the one that hung.
fn Chain.is_likelier_than(self, other: Chain) -> Bool {
  if @suspicion != other.suspicion { return @suspicion > other.suspicion }
  if @frames.size != other.frames.size { return @frames.size > other.frames.size }

  (mine, theirs) = (@outermost().order, other.outermost().order)
  if @suspicion == has_failed { mine < theirs } else { mine > theirs }
}

spec fn Chain.has_failure(self) -> Bool {
  any frame in @frames { frame.ending == :failed }
}

fn likeliest(suspects: [Chain]) -> Size {
  require suspects.size > 0
  claim result < suspects.size

  // No failure is passed over for a step that merely didn't finish, or for a shorter chain.
  claim every other in suspects {
    if other.has_failure() {
      suspects[result].has_failure() and suspects[result].frames.size >= other.frames.size
    }
  }

  var best: Size = 0
  for index, suspect in suspects {
    if suspect.is_likelier_than(suspects[best]) { best = index }
  }

  best
}

// Returns the chain for a step, given those of its children. A step that passed has none, since it
// got over whatever went wrong below it.
pub fn chain_through(take step: Frame, take suspects: List<Chain>) -> Chain? {
  claim (result is none) == (old step.ending == :passed)
  claim if result is some(chain) {
    chain.outermost().label == old step.label and every other in old suspects {
      chain.frames.size > 1 and if other.has_failure() { chain.frames.size > other.frames.size }
    }
  }

  // Below the step comes one child's chain as it was, and one with a failure if there is any.
  claim if result is some(chain) and not (old suspects).is_empty() {
    any chosen in old suspects {
      identical(chain.frames[..chain.frames.size - 1], chosen.frames[..])
        and every other in old suspects {
          if other.has_failure() { chosen.has_failure() }
        }
    }
  }

  if step.ending is :passed { return none }

  own = step.suspicion()
  if suspects.is_empty() { return Chain { frames: [step], suspicion: own } }

  Chain { frames, suspicion } = suspects.remove(likeliest(suspects))
  step.also_failed = suspects.filter_map(other => if other.suspicion == has_failed {
    other.outermost().label
  } else {
    none
  })

  Chain { frames: frames + [step], suspicion: max(own, suspicion) }
}
