// What a name says about its picture. Schemes see only this, and never the name.

// An advertisement's number. Leading zeros don't count, so ad007 and thumb_7 are the same ad.
pub type Serial = Int where 0 <= it

pub data Picture { serial: Serial }
