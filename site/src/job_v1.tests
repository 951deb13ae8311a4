test "every field of a job that had shared rates is carried over" (old: JobV1) {
  read_back = json.decode<JobV1>(json.encode(old.upgraded()).replace("part_rates", "own_rates"))
  expect read_back == old
}
