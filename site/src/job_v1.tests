test "everything else in an earlier job is carried over" (old: JobV1) {
  read_back = json.decode<JobV1>(json.encode(old.upgraded()).replace("part_rates", "own_rates"))
  expect read_back == old
}
