// Time in a season, in whole minutes from the midnight that begins day 1.

pub type Minute = Size

pub const per_hour = 60
