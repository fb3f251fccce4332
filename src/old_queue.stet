// The C module, with its own recall queue. old_queue.c answers the port.
import ./history { History }
import ./run { Run }

pub port OldQueue {
  // The outcomes are in the order they happened.
  replay(history: History) readonly -> Run
}

pub fn replay(history: History) -> Run { OldQueue.replay(history).in_ticket_order() }
