// Whole numbers of small units, written out in the units that the player reads.
import ./contacts { Time }

pub fn from_tenths(tenths: Int) -> Text { "{tenths / 10}.{tenths % 10}" }

pub fn in_meters(decimeters: Int) -> Text { "{from_tenths(decimeters)} m" }

pub fn in_seconds(time: Time) -> Text { "{time / 1000}.{(time % 1000).zero_pad(3)} s" }
