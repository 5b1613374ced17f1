import codec

// Returns an id that says nothing. The store's own, from `tx.new_id()`, show when they were made.
pub fn new() -> Text { codec.hex(Random.bytes(16)) }
