// Lets a page run its clocks by the server's time, whatever its device's is.
import server/backend { Now, User }

export query now(_: User, now: Now) -> Moment { now }
