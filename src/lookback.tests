fn micros(text: Str) -> (Int, Int)? {
  ten = time.parse("2027-01-08T10:00:00Z") else panic("it's a time")
  given = try Time.read("2027-01-08{text}")
  ((given.floor - ten).micros(), (given.ceiling - ten).micros())
}

test micros {
  "T10:00:00Z"               => (0, 0)
  "T10:00:00.5Z"             => (500_000, 500_000)
  "T10:00:03.0001Z"          => (3_000_100, 3_000_100)
  "T10:00:00.000001000Z"     => (1, 1)
  "T10:00:00.0000010000001Z" => (1, 2)
  "T10:00:00"                => none
  "T10:00:00.Z"              => none
  "T10:00Z"                  => none
  "T10:00:00+00:00"          => none
  " 10:00:00Z"               => none
  "T23:59:60Z"               => none
  "T24:00:00Z"               => none
  ""                         => none
}
