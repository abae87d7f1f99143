// What a name says about its picture. Schemes see only this, and never the name.
import time

// An advertisement's number. Leading zeros don't count, so ad007 and thumb_7 are the same ad.
pub type Serial = Int where 0 <= it

// Eight digits outside these years are more likely to be a serial number than a date.
pub const first_year = 1970
pub const last_year = 2069

pub data Picture { serial: Serial, date: time.Date? }
