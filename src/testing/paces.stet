// Each pace, named for its letters a minute. These aren't worked out from the program's ladder, so
// that tests would notice if it were renumbered.
pub const at_10 = 0
pub const at_12 = 1
pub const at_15 = 2
pub const at_18 = 3
pub const at_21 = 4
pub const at_25 = 5
pub const at_30 = 6
pub const at_35 = 7
pub const at_42 = 8
pub const at_50 = 9
pub const at_60 = 10
pub const at_75 = 11
pub const at_85 = 12
pub const at_100 = 13
pub const at_120 = 14
pub const at_150 = 15
pub const at_175 = 16
pub const at_200 = 17
pub const at_250 = 18
