// Files of each kind, for tests.

pub const jpeg: List<u8> = [0xff, 0xd8, 0xff, 0xe0, 0, 16, 'J', 'F', 'I', 'F', 0, 1, 1, 0xff, 0xd9]
