import ./helpers { sample_duel, second_duel }
import ./saved { Saved }

fn finished(id: Str, rival: Rival, outcome: Outcome) -> Contest {
  Saved { rival, moves: sample_duel(), match_id: id, second_moves: second_duel(outcome) }.contest()
}

fn counts(record: Record) -> List<List<Int>> {
  Rival.all.map(rival => Outcome.all.map(outcome => record.count(rival, outcome)))
}

test "a match counts for its own rival, as the totals say" {
  var record = Record()
  expect record.enter(finished("a", :flicker, :won)) and record.enter(finished("b", :flicker, :won))
  expect record.enter(finished("c", :surge, :drawn))
    and record.enter(finished("d", :tempest, :lost))
  expect counts(record) == [[2, 0, 0], [0, 1, 0], [0, 0, 1], [0, 0, 0]]
  expect json.try_decode<Record>(json.encode(record)) == record
}

test "a single duel, a match between friends and an unfinished match leave no trace" {
  var record = Record()
  expect not record.enter(Saved { moves: sample_duel() }.contest())
  expect not record.enter(finished("a", :friend, :won))
  expect not record.enter(finished("b", :surge, :won).rewound_to(each(0, 16, 17, 32)))
  expect record == Record()
}

test "only a match's first finish can count, even if that was practice or has been cleared" {
  (is_practice, is_cleared) = (each(true, false), each(true, false))
  var record = Record(), first = finished("a", :surge, :lost)
  if is_practice { first.exclude(:practice) }
  expect record.enter(first)
  if is_cleared { record.clear() }
  expect not record.enter(first) and not record.enter(finished("a", :surge, :won))
  expect counts(record)[1] == [0, 0, if is_practice or is_cleared { 0 } else { 1 }]
}
