// The office's date, which is the one in the server's time zone.
import time { Date }
import zone { Zone }

pub fn today(time_zone: Zone) -> Date { time_zone.to_local(Clock.now()).date }
