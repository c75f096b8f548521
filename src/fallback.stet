// Says when a file that couldn't be read in bands is read whole instead.
//
// The bands are much faster, so they're tried first. But only the whole reader takes every kind of
// PNG, however it was compressed, and can say what's wrong with a damaged one. So whatever the
// bands hold against a file's bytes, it's read whole. Only a failure of the disk can end a job
// sooner.
import io
import system { FsError }

pub type Job = pick_dabs | write_page | write_marked_copy

table goes_on_after(job: Job, reason: FsError) -> Bool {
  // Nothing has been saved, and if the failure lasts, reading whole reports it.
  :pick_dabs  | _        => true
  // A scan that was rewritten meanwhile is read again, so that its page comes from one version. A
  // page in OUT needs no such care, since it's only ever replaced whole, under its name.
  :write_page | :changed => true
  // It may be the save that failed. After a failed sync, even one that succeeds may not last.
  _           | _        => false
}

// Returns none if the job has to be done again, with its file read whole.
pub fn try_bands<T, E>(job: Job, in_bands: fn() -> T fails E | io.Error) -> T? {
  some(in_bands()) catch e {
    if e is io.Error(error) and not goes_on_after(job, error.reason) { fail error }
    none
  }
}
