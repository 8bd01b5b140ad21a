// The lines that requests wait in before they take much memory. memory.stet says how much each may
// have once its turn comes.
import error
import semaphore { Semaphore }
import tasks
import server/http

// For the routes that may compute for seconds, or wait in line behind one that does. They compute
// where other requests still get to run.
pub const long_work = http.Options { time_limit: 120s }

pub locked port MemoryLine = Semaphore

pub fn new_memory_line() -> Semaphore { Semaphore.new(1) }

// Checks, imports and activations take turns, or each of many would count on the same free memory.
pub fn in_memory_line<T>(work: fn() -> T fails error.Error) -> T {
  semaphore.with_permit(MemoryLine, work) catch tasks.CancelReason(_) {
    fail error.new(503, "too many checks, imports and activations are waiting")
  }
}

pub locked port UploadLine = Semaphore

// Two go at a time, so that one slow client holds up nobody.
pub fn new_upload_line() -> Semaphore { Semaphore.new(2) }

// A file isn't received until its turn, or those that were waiting would take live work's memory.
pub fn in_upload_line<T>(work: fn() -> T fails error.Error) -> T {
  semaphore.with_permit(UploadLine, work) catch tasks.CancelReason(_) {
    fail error.new(503, "too many imports are waiting")
  }
}
