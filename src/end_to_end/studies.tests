// The trials and the heights that tests of several subjects share.

pub const tenths = "0.2,0.3,0.4,0.5,0.6,0.7,0.8,0.9,1"
pub const six_heights = "0.2,0.3,0.4,0.5,0.6,0.8"
