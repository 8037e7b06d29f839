// Why the latest move was refused, for a few seconds.

pub type Reason = locked(beam: Int) | no_spot

// The number tells a refusal from an earlier one that said the same.
pub data Refusal { number: Int, reason: Reason }

pub var newest: Refusal? = none

pub action show(reason: Reason) {
  restart if running

  @newest = Refusal { number: (@newest?.number else 0) + 1, reason }
  await sleep(3s)
  @newest = none
}
