// The planner's state, and what the user can do to it. Nothing here knows about the screen.
import ./calendar { Instant }
import ./roof { Roof }

pub data App { site: Roof = Roof {}, when: Instant = calendar.at(11, 21, 12) }
