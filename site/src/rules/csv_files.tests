import ./examples { Example }

test "usage is read with or without a column of times, whatever separates the cells" {
  text = each(
    "Hour,Sales,Labs\n09:00,1,2\n10:00,3,4\n",
    "\u{feff}Sales;Labs\r\n1;2\r\n3;4\r\n;\r\n",
    "\t Sales \tLabs\n0\t 1\t2\n\n1\t3\t4",
  )
  expect read_usage(text) == [
    Division { id: 0, name: "Sales", usage: [1, 3] },
    Division { id: 1, name: "Labs", usage: [2, 4] },
  ]
}

expect read_usage("") fails Problem.no_usage
expect read_usage("Hour\n1") fails Problem.no_usage
expect read_usage("A,B\n") fails Problem.no_usage
expect read_usage("1,2\n3,4") fails Problem.no_heading
expect read_usage("A,,B\n1,2,3") fails Problem.no_heading
expect read_usage("A,a\n1,2") fails Problem.repeated_name("a")
expect read_usage("A,B,C,D,E,F,G,H,I\n") fails Problem.too_many_divisions
expect read_usage("A,B\n1,2\n3") fails Problem.wrong_width(3)
expect read_usage("A,B\n1,\"2") fails Problem.malformed(2)
expect read_usage("A" + "\n1".repeat(745)) fails Problem.too_many_hours
expect read_usage("A" + "\n1".repeat(744))[0].usage.size == 744

test "a cell that isn't a number of servers is named" {
  cell = each("", "-1", "2.5", "100001", "many")
  expect read_usage("A,B\n1,2\n3,{cell}") fails Problem.bad_number(3, "B")
}

test "what's written reads back, even with an awkward name" {
  var company = Example.day_and_night.scenario()
  company.rename(0, each("Hour", "=SUM(A1)", "R&D, \"West\"", "a;b;c;d;e;f", "東京", "2027"))
  expect read_usage(write_usage(company.divisions)) == company.divisions
}

test "divisions may all be named by numbers, after a heading for the hours" {
  expect read_usage("Hour,4100,4200\n0,1,2").map(division => division.name) == ["4100", "4200"]
}
