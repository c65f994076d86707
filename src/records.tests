fn records_with(night: Night, score: Score) -> Records {
  var records = Records.new()
  expect records.offer(night, score)
  records
}

test "a weeknight's record is its fewest seconds, and a tie isn't new" {
  var records = records_with(:monday, Score { stars: 3, seconds: 14 })
  (stars, seconds, is_new) = each((3, 14, false), (2, 20, false), (3, 12, true))
  expect records.offer(:monday, Score { stars, seconds }) == is_new
  expect records.get(:monday)?.seconds == min(seconds, 14) and records.get(:tuesday) is none
}

test "Saturday's record is its most stars, and then its fewest seconds" {
  record = Score { stars: 20, seconds: 230 }
  var records = records_with(:saturday, record)
  (stars, seconds, is_new) =
    each((21, 240, true), (20, 229, true), (20, 230, false), (20, 231, false), (19, 200, false))
  score = Score { stars, seconds }
  expect records.offer(:saturday, score) == is_new
  expect records.get(:saturday) == if is_new { score } else { record }
}

const saved = `{"best":[["monday",{"stars":3,"seconds":14}]]}`

test "records are written as JSON, and read back" {
  records = records_with(:monday, Score { stars: 3, seconds: 14 })
  expect records.encode() == saved.bytes and Records.decode(saved) == records
}

test "records that are cut short aren't understood" {
  expect Records.decode(saved[..each(0..saved.size)]) fails _
}

test "records with something strange in them aren't understood" {
  (usual, strange) = each(
    (saved, `{}`),
    ("monday", "sunday"),
    ("14", "-14"),
    ("14", `14,"takes":2`),
    ("]]", `]],"weeks":1`),
    ("]]", `],["monday",{"stars":2,"seconds":20}]]`),
  )
  expect Records.decode(saved.replace(usual, strange)) fails _
}
