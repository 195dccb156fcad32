// How much text the server keeps for one player. It collects in their outbox (state.stet), and
// passes from there to their Sender (sender.stet).

// A player who falls further behind than this is disconnected.
pub const max_outbox_size = 64 << 10

// How much a Sender holds back, so that replies go out together.
pub const max_held_size = max_outbox_size

// The listener admits as many connections as fit at this size. It allows for a full outbox, and for
// as much as the Sender holds. It's an estimate and not a cap: while a send is held up, the outbox
// that's being sent is kept too, beside the one that's filling.
pub const memory_per_connection = max_outbox_size + max_held_size
