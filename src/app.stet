// The planner's state, and what the user can do to it. Nothing here knows about the screen.
import ./calendar { Instant }

pub data App { when: Instant = calendar.at(11, 21, 12) }
