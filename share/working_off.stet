// How many clean visits it takes to erase one mark.
pub const visits_per_mark = 5
