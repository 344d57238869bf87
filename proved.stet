// No call of the queue can panic, unless a count runs out of room (src/room.stet).
//
// The line is here, and not in calendar_queue.stet, because an importer's release would reject the
// guards in the calls that it inlines.
must only panic explicitly

import ./calendar_queue
