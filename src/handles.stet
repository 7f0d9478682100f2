// Handle numbers. All connections draw on one counter and no number is used twice, so the handle
// that a source was created with goes on identifying it, on any bench, after it's released.
import json { Json }

pub type Handle = distinct Int
pub Handle is Json

pub shared port Handles = Counter { next }

pub type Counter { last: Int = 0 }

pub fn Counter.new() -> Counter { Counter {} }

pub fn Counter.next(edit self) -> Handle {
  claim Int(result) == @last and @last > old @last

  @last += 1
  Handle(@last)
}
