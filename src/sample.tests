import ./helpers { peak }
import ./night { Night }
import ./times { Time, minute, second }

test "a shower across the end of an interval is in that interval's sample" {
  var night = Night.new(peak)
  for id in 0..4 {
    night.add_hits(id, List.filled_by(130, n => Time(n * second + (id + 1) * 10_000)))
    night.add_hits(id, [2 * minute - 1 + id])
  }

  night.update()
  expect night.verdicts[1].sample?.counts == Counts { all: 1, without: [0, 1, 1, 1] }
}
