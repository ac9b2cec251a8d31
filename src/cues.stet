// What the conductor says to an actor. Each cue is a line of JSON on the actor's own socket, and
// the actor answers with an empty line when it's done. Closing the socket tells it to leave.
import json { Json }
import ./usage { Usage }

pub type Cue =
  | start_child
  | hold(Usage)     // Take or give up memory and scratch space to suit this usage.
  | perform(Usage)  // Do that, and then one tick's work.

pub Cue is Json

// Returns none if the cue leaves the actor's memory and scratch space as they are.
pub fn Cue.usage(self) -> Usage? {
  match self {
    :start_child => none
    :hold(per_tick) | :perform(per_tick) => per_tick
  }
}
