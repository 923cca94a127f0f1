// What several tests start from.
import ./days { Day, day_name }

// Today, in every test that has dates.
pub const january_11: Day = 20_829

expect day_name(january_11) == "January 11, 2027"
