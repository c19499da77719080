// The server's clock, which every page goes by.
import server/backend { Now, User }

export query exactly(_user: User, now: Now) -> Moment { now }

// A page's first draw waits for this one. It's rounded down, since each new answer to an awaited
// query is sent to every open page.
export query roughly(_user: User, now: Now) -> Moment { now.round_down(5s) }
