import ./png/problem { Problem }
import ./zlib/format { Unreadable }

fn after_disk_failure(job: Job, reason: FsError) -> Int? {
  try_bands(job, () => fail io.error("p.png", reason))
}

test "a job that's done in bands isn't done again" { expect try_bands(each(Job.all), () => 7) == 7 }

test "every job reads a file whole, whichever way the bands refuse it" {
  job = each(Job.all)
  for_its_chunks: Int? = try_bands(job, () => fail Problem.unsupported)
  for_its_stream: Int? = try_bands(job, () => fail Unreadable {})
  expect for_its_chunks is none and for_its_stream is none
}

test "a failing disk ends a job that saves, unless it's only that a scan has changed" {
  reason = each(FsError.other, :full, :denied, :missing)
  expect after_disk_failure(:pick_dabs, each(reason, :changed)) is none
  expect after_disk_failure(:write_page, :changed) is none
  expect after_disk_failure(:write_page, reason) fails io.Error { .. }
  expect after_disk_failure(:write_marked_copy, each(reason, :changed)) fails io.Error { .. }
}
