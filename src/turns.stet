// How commands take turns. Reads share a docket's lock, and a change holds it alone.
//
// That lock has no queue, so overlapping reads would keep a change out. A change that has to wait
// therefore takes a place in a queue, by locking the byte after the last that's locked. Those locks
// are of another kind, which leaves the file's own lock and its bytes alone, and they too end with
// the process. A read waits until the places that were taken when it began are free. It takes none
// itself, so it needs no permission to write.

import clock { Timer }
import io
import system { Disk }

const patience = 10s
const place_count = 1 << 60

// A wait for a docket. It has no time limit, and says once what it's waiting for.
pub type Wait { docket: Path, began: MonotonicTime, has_spoken: Bool = false }

pub fn Wait.new(docket: Path) -> Wait { Wait { docket, began: Clock.monotonic() } }

pub fn lock_to_read(file: io.File, path: Path) {
  claim if succeeds { last io.File.lock(file, _, true) returned _ }

  var wait = Wait(path), end = queue_end(file) else 0
  while end > 0 {
    wait.pause(file)
    end = end_below(file, end)  // A place that has been freed may go to a later change.
  }

  wait.lock(file, shared: true)
}

pub fn lock_to_change(file: io.File, path: Path) {
  claim if succeeds { last io.File.lock(file, _, false) returned _ }

  file.lock(0s) catch io.Error { reason: :busy, .. } {
    join_queue(file)
    var wait = Wait(path)
    wait.lock(file, shared: false)
  }
}

// Has other commands wait for a file that's being written. That's only a courtesy, since they'd
// refuse a part of one, so a copy can still be made on a disk whose locks don't work.
pub fn hold_new(file: io.File, path: Path) {
  lock_to_change(file, path) catch _ {}
}

pub fn Wait.lock(edit self, file: io.File, shared: Bool) {
  claim if succeeds { last io.File.lock(file, _, shared) returned _ }

  @persist(limit => file.lock(limit, shared))
}

// Repeats an attempt for as long as it fails with `busy`, which it does after the time it's given.
// That's never `forever`, for which std/io would log a message of its own.
pub fn Wait.persist(edit self, attempt: fn(Duration) fails io.Error) {
  loop {
    attempt(if @has_spoken { 1h } else { max(patience - @elapsed(), 0s) }) catch e {
      if e.reason is not :busy { fail e }
      @speak_if_due()
      continue
    }

    return
  }
}

// The pauses grow, so that a long wait costs little.
fn Wait.pause(edit self, file: io.File) {
  if Timer.sleep(min(1ms + @elapsed() / 100, 50ms)) is not :woke { fail file.error(:canceled) }
  @speak_if_due()
}

fn Wait.elapsed(self) -> Duration { Clock.monotonic() - @began }

fn Wait.speak_if_due(edit self) {
  if @has_spoken or @elapsed() < patience { return }
  io.print_error("docket: {@docket}: another command is using it")
  @has_spoken = true
}

// The place is kept until the file is closed. Changes that arrive together may share one.
fn join_queue(file: io.File) {
  place = queue_end(file) else return
  if Disk.lock(file.handle, place, 1, :shared) is :failed(reason)
      and reason is not :busy | :unsupported {
    fail file.error(reason)
  }
}

// Returns the place after the last one that's taken. There's no queue if every byte is locked, as
// another program's lock may make it, or a disk that has only one kind of lock.
fn queue_end(file: io.File) -> Int? {
  end = end_below(file, place_count)
  if end < place_count { end } else { none }
}

// Returns the place after the last one below `limit` that's taken, or 0 if none is.
fn end_below(file: io.File, limit: Int) -> Int {
  if not is_any_taken(file, 0, limit) { return 0 }
  if is_any_taken(file, limit - 1, limit) { return limit }

  var taken = 0, free = limit - 1
  while free - taken > 1 {
    middle = (taken + free) / 2
    if is_any_taken(file, middle, limit) { taken = middle } else { free = middle }
  }

  free
}

fn is_any_taken(file: io.File, start: Int, end: Int) -> Bool {
  match Disk.is_locked(file.handle, start, end - start) {
    :locked => true
    :unlocked | :failed(:unsupported) => false
    :failed(reason) => fail file.error(reason)
  }
}
