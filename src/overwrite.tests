// The other refusals are tested through the command, and with real links and pipes in test/run.sh.

test "a CSV of exactly 50,000,000 rows is allowed" {
  limit_rows(50_000_000)
  expect limit_rows(50_000_001) fails Refusal.too_many_rows(50_000_001)
}
