// The expected number of steps that a Markov chain takes to raise an alarm.

// The largest relative error that's left when the search stops, apart from rounding.
const usual_tolerance = 1e-11

// The most that's ever put down to rounding, which leaves a wait its nine digits.
const most_rounding = 3e-10

// Beyond this, the chance of an alarm nears the smallest number that an F64 can hold.
pub const longest_wait = 1e300

pub data Move { to: Size, probability: F64 }

// A state either raises the alarm or makes one of its moves.
pub data State { alarm: F64, moves: List<Move> }

// A step goes through each of a chain's stages in turn. So a state's moves are to those of the next
// stage, and the last stage's are to those of the first. A chart has one stage, and a panel has one
// for each level, since a move for every combination of its levels' zones could be far too many.
pub type Stage = List<State>

// For a start in some state, the chance of no alarm in the steps so far, and the chance that the
// very next step raises the first.
type Outlook { quiet: F64, alarm: F64 }

pub type Unknown = too_long | not_settled

// Returns the expected steps from the first stage's state 0, up to and including the one with the
// first alarm. Fails if that's more than longest_wait, or isn't known after looking step_limit
// steps ahead. Every state has to be able to lead to an alarm.
//
// The wait is the sum, over every number of steps, of the chance of staying quiet for that long.
// This adds up terms until the rest are known to form a geometric series, which for run rules takes
// a few times the longest window. Solving the chain's equations instead would take memory for every
// pair of states. Nothing that's summed comes from a subtraction, so rare alarms lose no precision.
pub fn expected_wait(stages: [Stage], step_limit: Int, tolerance: F64 = usual_tolerance) -> F64
    fails Unknown {
  require stages.size > 0 and stages[0].size > 0

  claim if succeeds { result <= longest_wait }
  claim terminates

  var outlooks = first_outlooks(stages), next = List<Outlook>(), total = 0.0
  for step in 0..=step_limit {
    // No later step has a greater chance of an alarm, so the wait is at least quiet / likeliest.
    var likeliest = 0.0
    for outlook in outlooks { likeliest = max(likeliest, outlook.alarm) }
    if outlooks[0].quiet > likeliest * longest_wait { fail :too_long }

    // Each step's rounding can set the states a little farther apart. Along a window of 100,000
    // that's more than the tolerance, and no further steps would close the gap.
    rounding = min(F64(step) * F64(stages.size) * F64.epsilon(), most_rounding)
    if remaining_wait(outlooks, tolerance + rounding) is some(rest) {
      if total + rest <= longest_wait { return total + rest }
      fail :too_long
    }

    total += outlooks[0].quiet
    for states in reverse stages {
      next.truncate(states.size)
      next.grow_to(states.size, Outlook { quiet: 0.0, alarm: 0.0 })
      for i, state in states { next[i] = one_move_earlier(state, outlooks) }
      swap(edit outlooks, edit next)
    }
  }

  fail :not_settled
}

// The outlooks of the first stage's states, before any step.
fn first_outlooks(stages: [Stage]) -> List<Outlook> {
  var outlooks = stages[0].map(_ => Outlook { quiet: 1.0, alarm: 0.0 })
  for states in reverse stages {
    outlooks = states.map(state => {
      Outlook { quiet: 1.0, alarm: state.alarm + one_move_earlier(state, outlooks).alarm }
    })
  }

  outlooks
}

fn one_move_earlier(state: State, outlooks: [Outlook]) -> Outlook {
  var sum = Outlook { quiet: 0.0, alarm: 0.0 }
  for move in state.moves {
    sum.quiet += move.probability * outlooks[move.to].quiet
    sum.alarm += move.probability * outlooks[move.to].alarm
  }

  sum
}

// Returns the sum of the terms that are still to come, once that's known well enough.
//
// Suppose that from here on, every state's alarms came once in `interval` steps. The waits that
// follow from that miss each state's equation, wait = 1 + the expected wait after a move, by
// alarm * interval - quiet. The largest such miss bounds the relative error of every wait.
fn remaining_wait(outlooks: [Outlook], tolerance: F64) -> F64? {
  // A periodic chain never settles on one interval, but its terms die out.
  if outlooks.all(outlook => outlook.quiet <= tolerance) { return 0.0 }

  interval = outlooks[0].quiet / outlooks[0].alarm
  has_settled = outlooks.all(outlook => outlook.quiet.is_near(outlook.alarm * interval, tolerance))
  if has_settled { outlooks[0].quiet * interval } else { none }
}
