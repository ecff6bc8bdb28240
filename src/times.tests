test parse {
  "1799280000.000001250" => 1_799_280_000_000_001_250
  "12"                   => 12_000_000_000
  "12.5"                 => 12_500_000_000
  "0.0000000019"         => 1
  "8999999999.999999999" => 8_999_999_999_999_999_999
  "9000000000"           => none
  "1799280000000001250"  => none
  "0.0000000019x"        => none
  "-1"                   => none
  "1."                   => none
  "1e9"                  => none
  ""                     => none
}

test "a time reads back as it was written" (at: Time) { expect parse(format(at)) == at }

test "a time is shown in UTC" {
  at = 1_799_291_705 * second + 999_999_999
  expect "{date(at)} {clock(at)}" == "2027-01-07 03:15:05"
}
