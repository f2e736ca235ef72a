test "every opening is level, and gives each player an arc to lose" (opening: Opening) {
  expect layouts.size == opening_count
  start = board(opening)
  expect start.worth(:amber) == start.worth(:blue) and start.worth(:amber) >= 3
  expect start.spare_coils(:amber) == 4 and start.spare_coils(:blue) == 4
}
