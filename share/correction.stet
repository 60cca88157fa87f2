// What visitors are told when a published year changes.
import time

pub type What = reissued

// A correction as it's printed. The date is New Zealand's.
pub data Note { date: time.Date, what: What }
