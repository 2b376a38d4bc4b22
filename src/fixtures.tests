// Values that many tests share.

// This is on the day that a scene starts.
pub const noon = Moment.from_seconds(1_803_902_400)

pub const server_a = "192.0.2.1"
pub const server_b = "192.0.2.2"
pub const server_c = "192.0.2.3"
pub const server_d = "192.0.2.4"
