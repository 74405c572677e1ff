import ./errand { Errand }
import ./fixtures { at, board_with, clock_time, drilling, linen, small_ward }

// Describes each visit in the plan that's made at 08:00.
fn planned(staff: [Str], errands: [Errand]) -> List<Text> {
  plan(small_ward(), board_with(staff, errands), at("08:00")).map(proposal => {
    shares = proposal.shares.map(share => "{share.staff}:{share.errands.join("+")}")
    "{clock_time(proposal.span.start)} room {proposal.room} {shares.join(" ")}"
  })
}

test "overlapping windows share a visit, as late as the first deadline allows" {
  errands = [linen("a", "3", "09:00", "12:00"), linen("b", "3", "10:00", "11:00")]
  expect planned(["ann", "bo"], errands) == ["10:50 room 3 ann:b+a"]
}

test "people with different skills go in together, unless one has both" {
  errands = [linen("a", "3", "09:00", "11:00"), drilling("b", "3", "09:00", "12:00")]
  expect planned(["ann", "cy"], errands) == ["10:50 room 3 ann:a cy:b"]
  expect planned(["ann", "cy", "di"], errands) == ["10:45 room 3 di:a+b"]
}

test "a second person comes if the overlap is too short for one" {
  errands = [linen("a", "3", "09:00", "10:05"), linen("b", "3", "10:00", "11:00")]
  expect planned(["ann", "bo"], errands) == ["10:00 room 3 ann:a bo:b"]
  expect planned(["ann"], errands).size == 2
}

test "one person does one room after another" {
  errands = [linen("a", "2", "09:00", "11:00"), linen("b", "3", "09:00", "11:00")]
  expect planned(["ann"], errands) == ["10:50 room 3 ann:b", "10:55 room 2 ann:a"]
}

test "noisy work keeps out of a neighbor's quiet period, and quiet work needn't" {
  expect planned(["di"], [drilling("a", "2", "09:00", "14:00")]) == ["12:50 room 2 di:a"]
  expect planned(["di"], [drilling("a", "2", "13:00", "15:00")]) == []
  expect planned(["di"], [drilling("a", "3", "09:00", "14:00")]) == ["13:50 room 3 di:a"]
  expect planned(["di"], [linen("a", "2", "09:00", "14:00")]) == ["13:55 room 2 di:a"]
}

test "quiet work only enters a room's own quiet period if it has to" {
  expect planned(["ann"], [linen("a", "1", "09:00", "14:00")]) == ["12:55 room 1 ann:a"]
  expect planned(["ann"], [linen("a", "1", "13:00", "14:00")]) == ["13:55 room 1 ann:a"]
}

test "an errand waits if nobody on duty has its skill" {
  expect planned(["ann"], [drilling("a", "3", "09:00", "12:00")]) == []
}

test "an errand that can be done earlier makes way for one that can't" {
  errands = [linen("a", "2", "09:00", "11:00"), linen("b", "3", "10:55", "11:01")]
  expect planned(["ann"], errands) == ["10:51 room 2 ann:a", "10:56 room 3 ann:b"]
}

test "when putting work off would leave gaps too short to use, nothing is put off" {
  errands = [
    linen("a", "1", "10:00", "10:07"),
    linen("b", "2", "10:00", "10:14"),
    linen("c", "3", "10:00", "10:21"),
    linen("d", "1", "10:10", "10:22"),
  ]
  expect planned(["ann"], errands)
    == ["10:00 room 1 ann:a", "10:05 room 2 ann:b", "10:10 room 3 ann:c", "10:15 room 1 ann:d"]
}
