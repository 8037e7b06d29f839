// Why the latest move was refused, for a few seconds.

// The number tells a refusal from an earlier one that said the same.
pub data Refusal { number: Int, text: Text }

pub var newest: Refusal? = none

pub action show(text: Text) {
  restart if running

  @newest = Refusal { number: (@newest?.number else 0) + 1, text }
  await sleep(3s)
  @newest = none
}
