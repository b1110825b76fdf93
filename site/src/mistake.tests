import ./advice { Advice, advise }
import ./samples {
  advice_for, blue, first_meeting, hat, red, sample_puzzle, sample_trail, second_meeting, yellow,
}
import ./trail { Pair }

test "the earliest wrong hat is pointed out in place of a hint" {
  hats = [hat(yellow, 7, 0), hat(blue, 4, 3), hat(red, 1, 1), hat(blue, 2, 4)]
  expect advice_for(hats) == :wrong_hats([hat(blue, 2, 4), hat(blue, 4, 3)])
}

test "wrong hats come first, and then the earliest wrong strike, which is lifted alone" {
  struck: List<Meeting> = [second_meeting, Meeting { ..first_meeting, minute: 4 }, first_meeting]
  expect advice_for([hat(yellow, 7, 0)], struck: struck) == :wrong_hats([hat(yellow, 7, 0)])
  expect advice_for([], struck: struck) == :wrong_strike(first_meeting)
  before = Marks.of(sample_trail, [hat(red, 1, 1)], struck: struck)
  after = Advice.wrong_strike(first_meeting).applied_to(before)
  expect after.struck == struck[..2] and after.hats == before.hats
}

test "a wrong mark is pointed out, whichever list is open" {
  puzzle = sample_puzzle()
  open_lists = [each(Pair(red, blue), Pair(red, yellow))]
  wrong_hat = Marks.of(sample_trail, [hat(yellow, 7, 0)])
  expect advise(puzzle, wrong_hat, open_lists: open_lists) == :wrong_hats([hat(yellow, 7, 0)])
  wrong_strike = Marks.of(sample_trail, [], struck: [second_meeting])
  expect advise(puzzle, wrong_strike, open_lists: open_lists) == :wrong_strike(second_meeting)
}

test "a strike on a meeting that the grid shows counts for nothing" {
  hats = first_meeting.hats(sample_trail)
  expect advice_for(hats, struck: [first_meeting]) == advice_for(hats)
  expect advice_for(hats, struck: [first_meeting, second_meeting]) == :wrong_strike(second_meeting)
}
